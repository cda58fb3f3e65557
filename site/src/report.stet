// The closing report.
import icons { Icon }
import ./archive
import ./entry { Entry }
import ./figure { Figure, Portrait }
import ./findings
import ./habits { Mistakes }
import ./marks { Marks }
import ./records
import ./replay { Replay }
import ./session
import ./share { ShareButton }
import ./week { weekdays }
import ./wording

// A week that's opened from the logbook gets no record stamp.
pub view Report(entry: Entry, is_from_logbook: Bool) {
  <div class="report">
    if archive.is_overtaken(entry) {
      <p class="alert warning" role="status">
        "Another tab has carried this week on. The logbook has it as it now stands."
      </p>
    } else if archive.was_refused(entry.id) {
      <p class="alert warning" role="alert">
        "This week wasn't saved, since the browser refused. It may be lost when you leave the page."
      </p>
    }
    <BoardingPass entry={entry} is_from_logbook={is_from_logbook}/>
    <Mistakes days={entry.days} advice_for={entry.pace}/>
    <DayByDay entry={entry}/>
    <Replay days={entry.days} groups={entry.groups}/>
  </div>
}

// The saved record counts this week too. If it's larger than the week's best, another week set it,
// perhaps in another tab since this one began.
fn record_to_beat(capacity: Size) -> Size? {
  saved = records.best_at(session.pace)
  if saved is some(best) and best > capacity { saved } else { session.record_at_start }
}

view BoardingPass(entry: Entry, is_from_logbook: Bool) {
  live capacity = findings.capacity(entry.days)

  days = entry.days

  <section class="pass">
    <div class="result">
      <p class="eyebrow">"Your report"</p>
      <h1 id="report" tabindex="-1" autofocus>{wording.capacity(days)}</h1>
      <p>{wording.capacity_detail(days, entry.pace)}</p>
      if not is_from_logbook and @capacity is some(size) and record_to_beat(size) is some(record) {
        <p class="stamp" class.beaten={size > record}>
          if size > record { "New record, up from {record}" } else { "Your record is {record}" }
        </p>
      }
      <div class="party">
        for person in entry.party[..(@capacity else 1)] key person.name {
          <Figure person={person} mood={if @capacity is none { :glum } else { :happy }}/>
        }
      </div>
    </div>
    <div class="stub">
      <dl>
        <div><dt>"Right"</dt><dd>{wording.score(days)}</dd></div>
        <div><dt>"Days"</dt><dd>"{days.size}"</dd></div>
        <div><dt>"Pace"</dt><dd>{entry.pace.label}</dd></div>
      </dl>
      <ShareButton days={days} pace={entry.pace}/>
      <button on.click={session.show_logbook()}><Icon name={icons.book_open}/>"Logbook"</button>
      <button class="primary" on.click={session.go_home()}>
        <Icon name={icons.plane_takeoff}/>"Play another week"
      </button>
    </div>
  </section>
}

view DayByDay(entry: Entry) {
  <section class="panel">
    <h2>"Day by day"</h2>
    <ol class="days">
      for weekday, day in entry.days key weekday {
        <li class.kept={day.was_kept_current()}>
          <h3>{weekdays[weekday]}</h3>
          <span class="faces">
            for traveler in entry.groups[weekday] key traveler.city {
              <Portrait
                person={traveler.person}
                mood={if day.was_kept_current() { :happy } else { :glum }}
              />
            }
          </span>
          <p>{wording.day_result(day)}</p>
          <Marks day={day}/>
        </li>
      }
    </ol>
  </section>
}
