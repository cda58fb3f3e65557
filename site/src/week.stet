// A game is five days. The group grows after a good day and shrinks after a bad one, which closes
// in on how many flights the player can keep current.
import random
import ./board { Gate }
import ./day { Day }
import ./planner { GroupSize, largest_group, plan_day, smallest_group }
import ./verdict { Verdict }

pub const weekdays: List<Text> = ["Monday", "Tuesday", "Wednesday", "Thursday", "Friday"]

pub type Week {
  pub readonly seed: Int,
  pub readonly earlier_days: List<Day> = [],
  pub readonly today: Day,
}

pub fn Week.new(size: GroupSize, seed: Int) -> Week { Week { seed, today: new_day(size, seed, 0) } }

fn new_day(size: GroupSize, seed: Int, weekday: Size) -> Day {
  var rng = random.stream(seed, weekday)
  Day(plan_day(size, edit rng))
}

// Monday is 0.
pub fn Week.weekday(self) -> Size { @earlier_days.size }

pub fn Week.is_last_day(self) -> Bool { @weekday() + 1 == weekdays.size }

pub fn Week.step(edit self) { @today.step() }

pub fn Week.direct_to(edit self, chosen: Gate) -> Verdict? { @today.direct_to(chosen) }

pub fn Week.tomorrows_size(self) -> GroupSize {
  change = if @today.was_kept_current() { 1 } else { -1 }
  (@today.group_size() + change).clamp(smallest_group, largest_group)
}

// It does nothing before today is over, or on Friday.
pub fn Week.begin_tomorrow(edit self) {
  if not @today.is_over() or @is_last_day() { return }
  tomorrow = new_day(@tomorrows_size(), @seed, @weekday() + 1)
  @earlier_days.push(replace(edit @today, tomorrow))
}

pub fn Week.finished_days(self) -> List<Day> {
  if @today.is_over() { @earlier_days + [@today] } else { @earlier_days }
}
