// The screen on which a day is played.
import ./session
import ./sign { Sign }
import ./terminal { Terminal }
import ./week { weekdays }

pub view Play() {
  <div class="play">
    <header>
      <h1>"Now Boarding " <span>"Somewhere Else"</span></h1>
      <Calendar/>
    </header>
    <Sign/>
    <Terminal/>
  </div>
}

view Calendar() {
  <ol class="calendar" aria-label="The week">
    for at, weekday in weekdays key at {
      day = session.week.earlier_days.get(at)
      <li
        aria-current={if at == session.week.weekday() { some("step") } else { none }}
        class.kept={day is some(past) and past.was_kept_current()}
        class.lost={day is some(past) and not past.was_kept_current()}
      >
        {weekday.first_bytes(3)}
      </li>
    }
  </ol>
}
