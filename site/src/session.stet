// The game that's being played, and the clock that moves it along.
import page
import router
import ./archive
import ./board { Gate }
import ./cast { group_for }
import ./day { Answer }
import ./entry { Entry }
import ./game { Game }
import ./records
import ./settings
import ./sound

// How often the page notes that it's still running, during an announcement.
const pulse_interval = 20ms

var current = Game()
var last_pulse = (Clock.monotonic(), Clock.now())

// The seed is drawn ahead, so that the first screen can show Monday's group.
pub var next_seed = new_seed()

// The week, and the record at its pace, as they stood when it was started or carried on.
var entry_at_start = Entry("", @current.week, @current.pace, Clock.now())
pub var record_at_start: Size? = none

// The saved week whose report the logbook has opened.
pub var past_week: Entry? = none

pub live screen = @current.screen
pub live week = @current.week
pub live pace = @current.pace
pub live has_settled = @current.has_settled
pub live is_evening = @current.is_evening
pub live is_paused = @current.is_paused
pub live is_repeat = @current.is_repeat
pub live scene = @current.scene()
pub live answer: Answer? = if @scene is :outcome(given) and not @is_evening { given } else { none }
pub live group = group_for(@week.seed, @week.weekday(), @week.today.group_size())
pub live is_overtaken = archive.is_overtaken(week_so_far())

pub fn week_so_far() -> Entry { @entry_at_start.brought_up_to(@week) }

fn new_seed() -> Int { Random.below(1_000_000_000) }

pub fn start_week() {
  @current.start_week(settings.first_size, @next_seed, settings.pace)
  @next_seed = new_seed()
  note_start(Entry(page.uuid(), @week, @pace, Clock.now()))
}

pub fn carry_on(entry: Entry) {
  if @current.carry_on(entry, new_seed()) { note_start(entry) }
}

fn note_start(entry: Entry) {
  @entry_at_start = entry
  @record_at_start = records.best_at(entry.pace)
}

// A week may be started before the logbook, which can raise a record, has been read.
task note_record_once_loaded {
  await until not records.is_loading
  if @week.finished_days().is_empty() { @record_at_start = records.best_at(@pace) }
}

pub fn start_tomorrow() { @current.start_tomorrow() }

pub fn show_report() { @current.show_report() }

pub fn show_logbook() {
  @past_week = none
  @current.show_logbook()
}

pub fn open_past_week(entry: Entry) { @past_week = entry }

pub fn go_home() { @current.go_home() }

pub fn dismiss_opening() {
  sound.wake()
  @current.dismiss_opening()
}

pub fn direct_to(gate: Gate) {
  if not @current.direct_to(gate) { return }
  records.note_day(@pace, @week.today)
  if @week.today.is_over() { archive.save(week_so_far()) }
}

pub fn pause() { @current.pause() }

pub fn resume() { @current.resume() }

// An unfinished day can't be taken up again. Browsers use their own words for this question,
// whenever the page would go.
task ask_before_leaving {
  run while @screen == :playing

  await router.ask_before_leaving("Leave, and end this week?")
}

// Nothing more that's played here could be saved.
task stop_when_overtaken {
  run while @screen == :playing and @is_overtaken

  @current.pause()
}

task pause_when_away {
  run while @screen == :playing

  loop { await watch_for_absence() }
}

fn watch_for_absence() {
  // A test's tab loses the focus whenever it's hidden, so no test would miss the first of these.
  claim before Window.wait_for(events) { events.has("visibilitychange") and events.has("blur") }

  // Timers run out while the browser asks whether to leave, so that counts as being away too.
  claim before Window.wait_for(events) { events.has("beforeunload") }
  claim after Window.wait_for(_) returned _ { Game.note_absence called }

  await Window.wait_for(["visibilitychange", "blur", "beforeunload"])
  @current.note_absence()
}

task pause_after_stall {
  run while @current.is_in_view() and @scene is :announcement(_)

  @last_pulse = (Clock.monotonic(), Clock.now())
  loop {
    await sleep(pulse_interval)
    take_pulse()
  }
}

// The monotonic clock may stop while the device sleeps, and the other may be set back.
fn take_pulse() {
  (ticks, date) = replace(edit @last_pulse, (Clock.monotonic(), Clock.now()))
  @current.note_stall(max(@last_pulse.0 - ticks, @last_pulse.1 - date))
}

// After a pause this starts over, so an interrupted announcement gets its whole time again.
task play_scene {
  restart on @current.current_showing()

  if @current.is_in_view() and not @is_evening { await play_showing() }
}

fn play_showing() {
  // It notes the showing, waits for a frame, lets the time pass, and only then tells the game.
  claim before Game.current_showing(_) { Window.next_frame never called }
  claim before let_pass(_) { Window.next_frame returned _ }
  claim before Game.note_shown(_, showing, time) {
    last Game.current_showing returned showing and last let_pass(time) returned _
  }

  // A timer that a stall made late may be the first to run, so the game hears of the stall before.
  claim before Game.note_shown(_, _, _) {
    after let_pass(_) returned _ { Game.note_stall called }
  }

  showing = @current.current_showing()

  // A scene's time only starts once the browser is drawing it.
  _ = await Window.next_frame()
  match @scene {
    :opening => {}
    :announcement(_) => sound.ring(:announcement)
    :question(_) => sound.ring(:question)
    :outcome(given) => {
      if not @has_settled {
        await wait_out(showing)
        sound.ring(if given.verdict == :right { :right } else { :wrong })
      }
    }
  }

  await wait_out(showing)
}

fn wait_out(showing: Int) {
  time = @current.time_needed() else return
  await let_pass(time)
  take_pulse()
  @current.note_shown(showing, time)
}

// A claim can't name `sleep` itself.
fn let_pass(time: Duration) { await sleep(time) }
