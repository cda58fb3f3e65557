// The closing report.
import icons { Icon }
import ./day { Day }
import ./entry { Entry }
import ./figure { Figure, Portrait }
import ./findings
import ./marks { Mark, Marks }
import ./records
import ./replay { Replay }
import ./session
import ./settings { Pace }
import ./share { ShareButton }
import ./verdict { Verdict, mistakes }
import ./week { weekdays }
import ./wording

// A week that's opened from the logbook gets no record stamp.
pub view Report(entry: Entry, is_from_logbook: Bool) {
  <div class="report">
    <BoardingPass entry={entry} is_from_logbook={is_from_logbook}/>
    <Mistakes days={entry.days} pace={entry.pace}/>
    <DayByDay entry={entry}/>
    <Replay days={entry.days} groups={entry.groups}/>
  </div>
}

// The saved record counts this week too. If it's larger than the week's best, another week set it,
// perhaps in another tab since this one began.
fn record_to_beat(capacity: Size) -> Size? {
  saved = records.best_at(session.pace)
  if saved is some(best) and best > capacity { saved } else { session.record_at_start }
}

view BoardingPass(entry: Entry, is_from_logbook: Bool) {
  live capacity = findings.capacity(entry.days)

  days = entry.days

  <section class="pass">
    <div class="result">
      <p class="eyebrow">"Your report"</p>
      <h1 id="report" tabindex="-1" autofocus>{wording.capacity(days)}</h1>
      <p>{wording.capacity_detail(days, entry.pace)}</p>
      if not is_from_logbook and @capacity is some(size) and record_to_beat(size) is some(record) {
        <p class="stamp" class.beaten={size > record}>
          if size > record { "New record, up from {record}" } else { "Your record is {record}" }
        </p>
      }
      <div class="party">
        for person in entry.party[..(@capacity else 1)] key person.name {
          <Figure person={person} mood={if @capacity is none { :glum } else { :happy }}/>
        }
      </div>
    </div>
    <div class="stub">
      <dl>
        <div><dt>"Right"</dt><dd>{wording.score(days)}</dd></div>
        <div><dt>"Days"</dt><dd>"{days.size}"</dd></div>
        <div><dt>"Pace"</dt><dd>{entry.pace.label}</dd></div>
      </dl>
      <ShareButton days={days} pace={entry.pace}/>
      <button on.click={session.show_logbook()}><Icon name={icons.book_open}/>"Logbook"</button>
      <button class="primary" on.click={session.go_home()}>
        <Icon name={icons.plane_takeoff}/>"Play another week"
      </button>
    </div>
  </section>
}

view Mistakes(days: List<Day>, pace: Pace) {
  live diagnosis = findings.diagnose(days)

  <section class="panel">
    <h2>"Do old answers trip you?"</h2>
    <p class="diagnosis">
      <strong>{wording.diagnosis(@diagnosis)}</strong>
      " {wording.diagnosis_detail(@diagnosis, days, pace)}"
    </p>
    <ul class="kinds">
      for kind in mistakes key kind.name {
        <Kind kind={kind} days={days} is_culprit={@diagnosis == :tripped_by(kind)}/>
      }
    </ul>
    if @diagnosis != :flawless {
      <p class="note">
        "Luck is how your wrong answers would divide up if each were a blind guess."
      </p>
    }
  </section>
}

view Kind(kind: Verdict, days: List<Day>, is_culprit: Bool) {
  live count = findings.count(days, kind)
  live by_luck = findings.count_by_luck(days, kind)
  live total = findings.mistake_count(days)

  <li class="verdict-{kind.name}" class.culprit={is_culprit}>
    <h3><Mark verdict={kind}/>{kind.plural}<span class="count">"{@count}"</span></h3>
    <p class="note">{wording.meaning(kind)}</p>
    if @total > 0 {
      <Bar label="You" amount="{@count}" share={F64(@count) / F64(@total)} is_luck={false}/>
      <Bar
        label="Luck"
        amount={@by_luck.to_fixed(1)}
        share={@by_luck / F64(@total)}
        is_luck={true}
      />
    }
  </li>
}

view Bar(label: Str, amount: Str, share: F64, is_luck: Bool) {
  <div class="bar" class.luck={is_luck}>
    <span>{label}</span>
    <span class="track"><span style.width="{(share * 100.0).round()}%"></span></span>
    <span>{amount}</span>
  </div>
}

view DayByDay(entry: Entry) {
  <section class="panel">
    <h2>"Day by day"</h2>
    <ol class="days">
      for weekday, day in entry.days key weekday {
        <li class.kept={day.was_kept_current()}>
          <h3>{weekdays[weekday]}</h3>
          <span class="faces">
            for traveler in entry.groups[weekday] key traveler.city {
              <Portrait
                person={traveler.person}
                mood={if day.was_kept_current() { :happy } else { :glum }}
              />
            }
          </span>
          <p>{wording.day_result(day)}</p>
          <Marks day={day}/>
        </li>
      }
    </ol>
  </section>
}
