import ./play { Play }
import ./session
import ./welcome { Welcome }

view Page() {
  <main class="dark">
    match session.screen {
      :welcome => <Welcome/>
      :playing => <Play/>
    }
  </main>
}
