// The screen on which a day is played.
import icons { Icon }
import widgets/dialog
import ./day { Day }
import ./session
import ./settings
import ./sign { Sign }
import ./sound
import ./terminal { Terminal }
import ./week { weekdays }

pub view Play() {
  <div class="play">
    <header>
      <h1>"Now Boarding " <span>"Somewhere Else"</span></h1>
      <Calendar/>
      <div class="tools">
        <button
          class="ghost icon"
          aria-label="Sound"
          title="Sound"
          aria-pressed={settings.has_sound}
          on.click={sound.toggle()}
        >
          <Icon name={if settings.has_sound { icons.volume_2 } else { icons.volume_x }}/>
        </button>
        <button class="ghost icon" aria-label="Pause" title="Pause (P)" on.click={session.pause()}>
          <Icon name={icons.pause}/>
        </button>
      </div>
    </header>
    <Sign/>
    <Terminal/>
    if session.is_overtaken { <OvertakenDialog/> } else if session.is_paused { <PauseDialog/> }
  </div>
}

view Calendar() {
  <ol class="calendar" aria-label="The week">
    for at, weekday in weekdays key at {
      day: read Day? = session.week.earlier_days.get(at)
      <li
        aria-current={if at == session.week.weekday() { some("step") } else { none }}
        class.kept={day is some(past) and past.was_kept_current()}
        class.lost={day is some(past) and not past.was_kept_current()}
      >
        {weekday.first_bytes(3)}
      </li>
    }
  </ol>
}

view PauseDialog() {
  <dialog.Dialog aria-label="Paused" on.close={session.resume()}>
    <div class="stack">
      <h2>"Paused"</h2>
      <p>
        "You won't miss anything. If an announcement was showing, you'll see that same one again."
      </p>
      if not session.week.finished_days().is_empty() {
        <p>"If you end the week now, your report will cover the days that you've finished."</p>
      }
      <div class="row">
        <button class="primary" autofocus on.click={session.resume()}>"Resume"</button>
        <button on.click={session.show_report()}>"End the week"</button>
      </div>
    </div>
  </dialog.Dialog>
}

view OvertakenDialog() {
  <dialog.Dialog aria-label="Carried on elsewhere" on.close={session.show_logbook()}>
    <div class="stack">
      <h2>"Carried on elsewhere"</h2>
      <p>
        "Another tab has finished a day of this week, so it can't go on from here. The logbook has "
        "the week as it now stands."
      </p>
      <div class="row">
        <button class="primary" autofocus on.click={session.show_logbook()}>"Logbook"</button>
      </div>
    </div>
  </dialog.Dialog>
}
