// The panels that sort the wrong answers of a week, or of many.
import ./causes { Cause, Tally, questions_in, tally }
import ./day { Day }
import ./findings
import ./marks { Mark }
import ./settings { Pace }
import ./verdict { Verdict, mistakes }
import ./wording

// It only suggests a pace or a group if it's given the pace to start from.
pub view Mistakes(days: List<Day>, advice_for: Pace?) {
  live diagnosis = findings.diagnose(days)

  <section class="panel">
    <h2>"Do old answers trip you?"</h2>
    <p class="diagnosis">
      <strong>{wording.diagnosis(@diagnosis)}</strong>
      " {wording.diagnosis_detail(@diagnosis, days, advice_for)}"
    </p>
    if findings.empty_gates_could_explain(days) {
      <p class="caveat">
        "Outdated gates came up often, but guessing among the empty gates could explain that."
      </p>
    }
    <ul class="kinds">
      for kind in mistakes key kind.name {
        <Kind kind={kind} days={days} is_culprit={@diagnosis == :tripped_by(kind)}/>
      }
    </ul>
    if @diagnosis != :flawless {
      <p class="note">
        "Luck is how your wrong answers would divide up if each were a blind guess."
      </p>
    }
  </section>
}

view Kind(kind: Verdict, days: List<Day>, is_culprit: Bool) {
  live count = findings.count(days, kind)
  live by_luck = findings.count_by_luck(days, kind)
  live total = findings.mistake_count(days)

  <li class="verdict-{kind.name}" class.culprit={is_culprit}>
    <h3><Mark verdict={kind}/>{kind.plural}<span class="count">"{@count}"</span></h3>
    <p class="note">{wording.meaning(kind)}</p>
    if @total > 0 {
      <Bar label="You" amount="{@count}" share={F64(@count) / F64(@total)} is_luck={false}/>
      <Bar
        label="Luck"
        amount={@by_luck.to_fixed(1)}
        share={@by_luck / F64(@total)}
        is_luck={true}
      />
    }
  </li>
}

view Bar(label: Str, amount: Str, share: F64, is_luck: Bool) {
  <div class="bar" class.luck={is_luck}>
    <span>{label}</span>
    <span class="track"><span style.width="{(share * 100.0).round()}%"></span></span>
    <span>{amount}</span>
  </div>
}

pub view Causes(days: List<Day>) {
  live questions = questions_in(days)

  <section class="panel">
    <h2>"Which changes trip you?"</h2>
    <ul class="causes">
      for cause in Cause.all key cause.name {
        <CauseCard cause={cause} found={tally(@questions, cause)}/>
      }
    </ul>
    <p class="note">
      "Each question counts for the announcement that last moved its flight. A swap moves both "
      "flights, and a takeover only the one that takes."
    </p>
  </section>
}

view CauseCard(cause: Cause, found: Tally) {
  <li>
    <h3>
      {cause.label}
      if found.percent_wrong() is some(percent) { <span class="count">"{percent}%"</span> }
    </h3>
    if found.percent_wrong() is some(percent) {
      <p class="note">"{found.wrong} wrong of {found.asked}"</p>
      <span class="track"><span style.width="{percent}%"></span></span>
    } else {
      <p class="note">"No questions yet"</p>
    }
  </li>
}
