import widgets/dialog
import widgets/toasts
import ./archive
import ./game { Game }
import ./keys
import ./logbook { Logbook }
import ./play { Play }
import ./records
import ./report { Report }
import ./session
import ./sign
import ./terminal
import ./week_list
import ./welcome { Welcome }

// No handler or task can go round the claims on these functions.
claim never uses Game.note_shown except [session.play_showing]

// No timer acts for the player. Each of their moves comes only from the control that's for it.
claim never uses Game.start_week except [welcome.Choices]
claim never uses Game.carry_on except [week_list.CarryOnButton]
claim never uses Game.dismiss_opening except [sign.Departures]
claim never uses Game.direct_to except [terminal.GateButton, keys.press]
claim never uses Game.start_tomorrow except [sign.Evening]
claim never uses Game.resume except [play.PauseDialog]

// No week is deleted until the player has confirmed it.
claim before archive.delete(_) { dialog.confirm returned true }
claim before archive.delete_all() { dialog.confirm returned true }
claim never uses archive.erase except [archive.delete, archive.delete_all]

// Only an answer saves a week, so opening a report never adds one.
claim never uses archive.save except [session.direct_to]

task scroll_to_top {
  restart on session.screen, session.past_week is none

  Window.scroll("html", 0, 0)
}

// The notice stays until it's dismissed, or a later save works.
task tell_of_refusal {
  run while archive.has_failed or records.has_failed
  restart on archive.has_failed

  what = if archive.has_failed { "week" } else { "record" }
  text = "Your {what} wasn't saved, since the browser refused."
  _ = await toasts.show_with_button(text, "Dismiss", kind: :error, duration: 0s)
}

view Page() {
  <main on.keydown={keys.press(event)}>
    match session.screen {
      :welcome => <Welcome/>
      :playing => <Play/>
      :report => <Report entry={session.week_so_far()} is_from_logbook={false}/>
      :logbook if session.past_week is some(entry) => <Report entry={entry} is_from_logbook={true}/>
      :logbook => <Logbook/>
    }
  </main>
  <toasts.ToastList/>
}
