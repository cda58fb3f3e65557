// When a week may move on. session.stet keeps a Game, and tells it of clicks and of time passing.
import ./board { Gate }
import ./day { Scene }
import ./entry { Entry }
import ./planner { GroupSize }
import ./settings { Pace }
import ./week { Week, could_be_a_week }

// A double click on the button before mustn't dismiss the opening board unread.
const shortest_opening = 1s

// If the page stands still for longer during an announcement, the player may not have seen it.
const longest_stall = 1s

pub const walking_time = 1200ms
const time_to_read_praise = 1300ms
const time_to_read_mistake = 3500ms

pub type Screen = welcome | playing | report | logbook

pub type Game {
  pub readonly week: Week,

  // A week keeps its own pace, even if the setting is changed in another tab.
  pub readonly pace: Pace = :brisk,
  pub readonly screen: Screen = :welcome,
  pub readonly is_paused: Bool = false,

  // Whether the opening board has been up for long enough, or the traveler has reached their gate.
  pub readonly has_settled: Bool = false,

  // Whether the day's last outcome has given way to its summary.
  pub readonly is_evening: Bool = false,

  // Whether this scene is showing again after a pause. Someone who took a repeated swap for a new
  // one would undo it.
  pub readonly is_repeat: Bool = false,

  // Numbers each stretch for which one scene stays in view, or out of it. A timer that was started
  // in an earlier stretch counts for nothing.
  showing: Int = 0,
}
  claim if @is_evening { @week.today.is_over() }
  // Nothing happens to a week that's paused, or off the screen.
  claim every pub method except [start_week, carry_on] {
    if old @is_paused or old @screen != :playing { @week == old @week }
  }
  // It stays that way until the player resumes it, or starts or carries on another.
  claim every pub method except [start_week, carry_on, resume] {
    if old @is_paused { @is_paused }
  }
  claim every pub method except [start_week, carry_on] {
    if old @screen != :playing { @screen != :playing }
  }
  // Only its time running out ends an announcement. No click or key does.
  claim every pub method except [start_week, carry_on, note_shown] {
    if old @scene() is :announcement(_) { @week == old @week }
  }
  claim every pub method except [start_week, carry_on] {
    @pace == old @pace and is_next(old @week, @week)
  }
  // A number is never used twice, and lasts only while the same scene stays in view or out of it.
  claim every pub method {
    @showing > old @showing
      or (@showing == old @showing
        and @week == old @week
        and @pace == old @pace
        and @is_paused == old @is_paused
        and @screen == old @screen)
  }
  // An announcement that's new is never marked as a repeat, and one that's marked stays so.
  claim every pub method except [start_week, carry_on, resume] {
    if @scene() is :announcement(_) { @is_repeat == (old @is_repeat and @week == old @week) }
  }

// No beat is skipped: a week stays at its beat, goes to the next, or opens the next day.
spec fn is_next(before: Week, after: Week) -> Bool {
  if after.earlier_days == before.earlier_days {
    after.today.script == before.today.script
      and before.today.at <= after.today.at <= before.today.at + 1
  } else {
    after.earlier_days == before.earlier_days + [before.today] and after.today.at == 0
  }
}

// Its week is only a stand-in, until the player starts one.
pub fn Game.new() -> Game {
  claim result.screen == :welcome

  Game { week: Week(3, 0) }
}

pub fn Game.scene(self) -> Scene { @week.today.scene() }

pub fn Game.current_showing(self) -> Int { @showing }

pub fn Game.is_in_view(self) -> Bool { @screen == :playing and not @is_paused }

pub fn Game.start_week(edit self, size: GroupSize, seed: Int, pace: Pace) {
  claim @week.weekday() == 0 and @week.today.group_size() == size and @pace == pace
  claim @scene() == :opening and not @has_settled and @is_in_view()

  @open_week(Week(size, seed), pace)
}

// Returns false, and does nothing, if the week has no day left to play.
pub fn Game.carry_on(edit self, entry: Entry, seed: Int) -> Bool {
  claim result == (could_be_a_week(entry.days) and entry.days.size < 5)
  claim if result {
    @week.earlier_days == entry.days and @week.today.answers.is_empty() and @pace == entry.pace
  } else {
    identical(self, old self)
  }

  claim if result { @scene() == :opening and not @has_settled and @is_in_view() }

  @open_week(Week.carry_on(entry.days, seed) else return false, entry.pace)
  true
}

fn Game.open_week(edit self, take week: Week, pace: Pace) {
  @is_evening = false
  @week = week
  @pace = pace
  @screen = :playing
  @is_paused = false
  @begin_scene()
}

pub fn Game.start_tomorrow(edit self) {
  claim if old @is_in_view() and old @is_evening and old @week.weekday() < 4 {
    @week.weekday() == old @week.weekday() + 1 and @scene() == :opening and not @has_settled
  } else {
    identical(self, old self)
  }

  if not @is_in_view() or not @is_evening or @week.is_last_day() { return }
  @is_evening = false
  @week.begin_tomorrow()
  @begin_scene()
}

// A day that's cut short isn't reported, since it doesn't show whether its group was kept current.
pub fn Game.show_report(edit self) {
  @screen = if @week.finished_days().is_empty() { :welcome } else { :report }
  @showing += 1
}

pub fn Game.show_logbook(edit self) {
  @screen = :logbook
  @showing += 1
}

pub fn Game.go_home(edit self) {
  @screen = :welcome
  @showing += 1
}

pub fn Game.dismiss_opening(edit self) {
  claim if old @is_in_view() and old @scene() == :opening and old @has_settled {
    @week.today.at == 1
  } else {
    identical(self, old self)
  }

  if @is_in_view() and @scene() == :opening and @has_settled { @go_on() }
}

// Returns false, and does nothing, unless a question is in view.
pub fn Game.direct_to(edit self, gate: Gate) -> Bool {
  claim result == (old @is_in_view() and old @scene() is :question(_))
  claim if result {
    @scene() is :outcome(answer) and answer.chosen == gate and not @has_settled
  } else {
    identical(self, old self)
  }

  if not @is_in_view() or @week.direct_to(gate) is none { return false }
  @begin_scene()
  true
}

pub fn Game.pause(edit self) {
  claim @is_paused and @week == old @week

  @is_paused = true
  @showing += 1
}

pub fn Game.resume(edit self) {
  claim not @is_paused and @is_repeat == (old @is_paused or old @is_repeat)

  if not @is_paused { return }
  @is_paused = false
  @is_repeat = true
  @showing += 1
}

// The tab has been hidden, the window has lost the focus, or the browser is asking whether to
// leave. Only an announcement or an outcome goes by without the player, so the rest need no pause.
pub fn Game.note_absence(edit self) {
  claim not moves_by_itself(self)

  if @scene() is :announcement(_) or (@scene() is :outcome(_) and not @is_evening) { @pause() }
}

// The page has gone for this long without running.
pub fn Game.note_stall(edit self, length: Duration) {
  claim if old @scene() is :announcement(_) and length > 1s {
    @is_paused and @week == old @week
  } else {
    identical(self, old self)
  }

  if @scene() is :announcement(_) and length > longest_stall { @pause() }
}

// How long the scene has to stay in view before it settles or ends. It's none if it's waiting for
// the player.
pub fn Game.time_needed(self) -> Duration? {
  claim if @scene() is :announcement(_) { result == @pace.time }

  match @scene() {
    :opening if not @has_settled => shortest_opening
    :announcement(_) => @pace.time
    :opening | :question(_) => none
    :outcome(_) if @is_evening => none
    :outcome(_) if not @has_settled => walking_time
    :outcome(given) if given.verdict == :right => time_to_read_praise
    :outcome(_) => time_to_read_mistake
  }
}

// A timer that was started in this showing has run for this long.
pub fn Game.note_shown(edit self, showing: Int, time: Duration) {
  // An announcement ends just when it has been in view for its whole time, without a break.
  claim if old @scene() is :announcement(_) {
    if old @is_in_view() and showing == old @showing and time >= old @pace.time {
      @week.today.at == old @week.today.at + 1
    } else {
      identical(self, old self)
    }
  }

  // Someone who has gone away misses nothing, however many timers run out.
  claim if not moves_by_itself(old self) { @week == old @week and not moves_by_itself(self) }

  needed = @time_needed() else return
  if not @is_in_view() or showing != @showing or time < needed { return }
  if @scene() is :announcement(_) or @has_settled { @go_on() } else { @has_settled = true }
}

spec fn moves_by_itself(game: Game) -> Bool {
  game.is_in_view() and not game.is_evening and game.scene() is :announcement(_) | :outcome(_)
}

fn Game.go_on(edit self) {
  if @week.today.is_over() { @is_evening = true } else { @week.step() }
  @begin_scene()
}

fn Game.begin_scene(edit self) {
  @has_settled = false
  @is_repeat = false
  @showing += 1
}
