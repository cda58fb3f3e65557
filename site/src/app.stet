import ./keys
import ./play { Play }
import ./session
import ./welcome { Welcome }

view Page() {
  <main class="dark" on.keydown={keys.press(event)}>
    match session.screen {
      :welcome => <Welcome/>
      :playing => <Play/>
    }
  </main>
}
