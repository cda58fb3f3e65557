// The big sign over the hall, which shows one thing at a time.
import ./board { Announcement, gate_name }
import ./flaps { Flaps }
import ./notice { FlightName, Notice }
import ./session
import ./week { weekdays }
import ./wording

pub view Sign() {
  <section class="sign" aria-label="Announcements" aria-live="polite">
    match session.scene {
      :opening => <Departures/>
      :announcement(announcement) => {
        <Change key={session.week.today.at} announcement={announcement}/>
      }
      :question(_) | :outcome(_) => <p>"Someone has a question."</p>
    }
  </section>
}

view Departures() {
  <h2>"{weekdays[session.week.weekday()]}'s departures"</h2>
  <ul class="departures" class.crowded={session.group.size > 4}>
    for flight, traveler in session.group key traveler.city {
      gate = gate_name(session.week.today.board().gate_of(flight))
      <li>
        <FlightName traveler={traveler}/>
        <Flaps text={gate} color="#ffc933"/>
        <span class="sr-only">"{traveler.city} leaves from gate {gate}."</span>
      </li>
    }
  </ul>
  <footer>
    <p>"Learn these. You won't see them again."</p>
    <button
      class="primary"
      disabled={not session.has_settled}
      autofocus={session.has_settled}
      on.click={session.dismiss_opening()}
    >
      "Got them"
    </button>
  </footer>
}

view Change(announcement: Announcement) {
  <h2>"Change {session.week.today.changes_shown()} · {wording.kind_of(announcement)}"</h2>
  <div class="headline"><Notice announcement={announcement} group={session.group}/></div>
  <p class="sentence">{wording.announced(announcement, session.group)}</p>
  <div class="time-left" style.animation-duration="{session.pace.time.ms()}ms"></div>
}
