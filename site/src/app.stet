import ./game { Game }
import ./keys
import ./play { Play }
import ./report { Report }
import ./session
import ./welcome { Welcome }

// No handler or task can go round the claims on these functions.
claim never uses Game.note_shown except [session.play_showing]

task scroll_to_top {
  restart on session.screen

  Window.scroll("html", 0, 0)
}

view Page() {
  <main on.keydown={keys.press(event)}>
    match session.screen {
      :welcome => <Welcome/>
      :playing => <Play/>
      :report => <Report/>
    }
  </main>
}
