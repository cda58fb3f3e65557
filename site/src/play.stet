// The screen on which a day is played.
import ./sign { Sign }
import ./terminal { Terminal }

pub view Play() {
  <div class="play">
    <Sign/>
    <Terminal/>
  </div>
}
