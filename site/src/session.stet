// The week that's being played, and the clock that moves it along.
import ./board { Gate }
import ./cast { group_for }
import ./day { Answer }
import ./records
import ./settings { Pace }
import ./sound
import ./week { Week }

// A double click on the button before mustn't dismiss the opening board unread.
const shortest_opening = 1s

pub const walking_time = 1200ms
const time_to_read_praise = 1300ms
const time_to_read_mistake = 3500ms

pub type Screen = welcome | playing | report

pub var screen = Screen.welcome

// The seed is drawn ahead, so that the first screen can show Monday's group.
pub var next_seed = new_seed()
pub var week = Week(3, 0)

// A week keeps its own pace, even if the setting is changed in another tab.
pub var pace = Pace.brisk

// The record at this pace when the week began.
pub var record_to_beat: Size? = none

// Whether the opening board has been up for long enough, or the traveler has reached their gate.
pub var has_settled = false

// Whether the day's last outcome has given way to its summary.
pub var is_evening = false

pub var is_paused = false

// Whether this scene is showing again after a pause. Someone who took a repeated swap for a new one
// would undo it.
pub var is_repeat = false

pub live scene = @week.today.scene()
pub live answer: Answer? = if @scene is :outcome(given) and not @is_evening { given } else { none }
pub live group = group_for(@week.seed, @week.weekday(), @week.today.group_size())

fn new_seed() -> Int { Random.below(1_000_000_000) }

pub fn start_week() {
  @week = Week(settings.first_size, @next_seed)
  @next_seed = new_seed()
  @pace = settings.pace
  @record_to_beat = records.best_at(@pace)
  begin_day()
}

pub fn start_tomorrow() {
  if not @is_evening { return }
  @week.begin_tomorrow()
  begin_day()
}

fn begin_day() {
  @has_settled = false
  @is_evening = false
  @is_paused = false
  @screen = :playing
}

// A day that's cut short isn't reported, since it doesn't show whether its group was kept current.
pub fn show_report() {
  @screen = if @week.finished_days().is_empty() { :welcome } else { :report }
}

pub fn go_home() { @screen = :welcome }

pub fn dismiss_opening() {
  if @scene != :opening or not @has_settled { return }
  sound.wake()
  go_on()
}

pub fn direct_to(gate: Gate) {
  if @week.direct_to(gate) is none { return }
  records.note_day(@pace, @week.today)
}

pub fn pause() { @is_paused = true }

pub fn resume() {
  @is_paused = false
  @is_repeat = true
}

// Only an announcement or an outcome goes by without the player, so the rest need no pause.
task pause_when_away {
  run while @screen == :playing

  loop {
    await Window.wait_for(["visibilitychange", "blur"])
    if @scene is :announcement(_) or @answer is not none { pause() }
  }
}

fn go_on() {
  @is_repeat = false
  @has_settled = false
  if @week.today.is_over() { @is_evening = true } else { @week.step() }
}

// After a pause this starts over, so an interrupted announcement gets its whole time again.
task play_scene {
  run while @screen == :playing and not @is_evening and not @is_paused
  restart on @scene, @week.today.at

  // A scene's time only starts once the browser is drawing it.
  _ = await Window.next_frame()
  match @scene {
    :opening => {
      await sleep(shortest_opening)
      @has_settled = true
    }
    :announcement(_) => {
      sound.ring(:announcement)
      await sleep(@pace.time)
      go_on()
    }
    :question(_) => sound.ring(:question)
    :outcome(given) => {
      if not @has_settled {
        await sleep(walking_time)
        @has_settled = true
        sound.ring(if given.verdict == :right { :right } else { :wrong })
      }

      await sleep(if given.verdict == :right { time_to_read_praise } else { time_to_read_mistake })
      go_on()
    }
  }
}
