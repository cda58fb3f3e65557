// The screen on which a day is played.
import ./sign { Sign }

pub view Play() {
  <div class="play">
    <Sign/>
  </div>
}
