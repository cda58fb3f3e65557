import ./keys
import ./play { Play }
import ./report { Report }
import ./session
import ./welcome { Welcome }

task scroll_to_top {
  restart on session.screen

  Window.scroll("html", 0, 0)
}

view Page() {
  <main on.keydown={keys.press(event)}>
    match session.screen {
      :welcome => <Welcome/>
      :playing => <Play/>
      :report => <Report/>
    }
  </main>
}
