// The big sign over the hall, which shows one thing at a time.
import ./board { Announcement, gate_name }
import ./cast { Traveler, longest_city }
import ./day { Answer }
import ./figure { Portrait }
import ./flaps { Flaps }
import ./marks { Marks }
import ./notice { FlightName, Notice }
import ./session
import ./week { weekdays }
import ./wording

pub view Sign() {
  <section class="sign" aria-label="Announcements" aria-live="polite">
    match session.scene {
      :opening => <Departures/>
      :announcement(_) if session.is_paused => <h2>"Paused"</h2>
      :announcement(announcement) => {
        <Change key={session.week.today.at} announcement={announcement}/>
      }
      :question(flight) => <Question traveler={session.group[flight]}/>
      :outcome(_) if session.is_evening => <Evening/>
      :outcome(answer) => <Outcome answer={answer} traveler={session.group[answer.flight]}/>
    }
  </section>
}

view Departures() {
  <h2>"{weekdays[session.week.weekday()]}'s departures"</h2>
  <ul class="departures" class.crowded={session.group.size > 4}>
    for flight, traveler in session.group key traveler.city {
      gate = gate_name(session.week.today.board().gate_of(flight))
      <li>
        <FlightName traveler={traveler} width={longest_city}/>
        <Flaps text={gate} color="#ffc933"/>
        <span class="sr-only">"{traveler.city} leaves from gate {gate}."</span>
      </li>
    }
  </ul>
  <footer>
    <p>"Learn these. You won't see them again."</p>
    <button
      class="primary"
      disabled={not session.has_settled}
      autofocus={session.has_settled}
      on.click={session.dismiss_opening()}
    >
      "Got them"
    </button>
  </footer>
}

view Change(announcement: Announcement) {
  <h2>
    "Change {session.week.today.changes_shown()} · {wording.kind_of(announcement)}"
    if session.is_repeat { " " <span class="repeat">"Same one again"</span> }
  </h2>
  <div class="headline"><Notice announcement={announcement} group={session.group}/></div>
  <p class="sentence">{wording.announced(announcement, session.group)}</p>
  <div class="time-left" style.animation-duration="{session.pace.time.ms()}ms"></div>
}

view Question(traveler: Traveler) {
  live today = session.week.today

  <h2>"Question {@today.answers.size + 1} of {@today.script.question_count()}"</h2>
  <div class="headline spoken">
    <FlightName traveler={traveler}/>
    <Flaps text="??" color="#ffc933"/>
  </div>
  <p class="sentence">"{traveler.person.called} asks, “Which gate for {traveler.city}?”"</p>
  <p class="hint">"Pick a gate below" <span>", or type its letter and number"</span></p>
}

view Outcome(answer: Answer, traveler: Traveler) {
  live today = session.week.today

  <h2>"Question {@today.answers.size} of {@today.script.question_count()}"</h2>
  if session.has_settled {
    <div class="headline spoken verdict-{answer.verdict.name}">
      <Portrait
        person={traveler.person}
        mood={if answer.verdict == :right { :happy } else { :glum }}
      />
      <strong>{answer.verdict.label}</strong>
    </div>
    <p class="sentence">{wording.explained(answer, @today.board(), traveler)}</p>
  } else {
    <div class="headline spoken">
      <FlightName traveler={traveler}/>
      <Flaps text={gate_name(answer.chosen)}/>
    </div>
    <p class="sentence">"{traveler.person.called} trudges off to {gate_name(answer.chosen)}…"</p>
  }
}

view Evening() {
  live today = session.week.today

  <h2>"{weekdays[session.week.weekday()]} is over"</h2>
  <div class="summary">
    <div class="row">
      <strong>"{@today.count(:right)} of {@today.answers.size} right"</strong>
      <Marks day={@today}/>
    </div>
    <p class="sentence">{wording.evening(session.week)}</p>
  </div>
  <footer>
    if session.week.is_last_day() {
      <button class="primary" autofocus on.click={session.show_report()}>"See your report"</button>
    } else {
      <button class="primary" autofocus on.click={session.start_tomorrow()}>
        "On to {weekdays[session.week.weekday() + 1]}"
      </button>
    }
  </footer>
}
