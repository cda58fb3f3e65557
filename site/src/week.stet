// A game is five days. The group grows after a good day and shrinks after a bad one, which closes
// in on how many flights the player can keep current.
import random
import ./board { Gate }
import ./day { Day, kept_day_counts_its_group }
import ./planner {
  GroupSize, has_every_question, is_full_day, largest_group, plan_day, smallest_group,
}
import ./verdict { Verdict }

pub const weekdays: List<Text> = ["Monday", "Tuesday", "Wednesday", "Thursday", "Friday"]

pub type Week {
  pub readonly seed: Int,
  pub readonly earlier_days: List<Day> = [],
  pub readonly today: Day,
}
  // There are five days at most, and none begins until the one before is over.
  claim @earlier_days.size < 5
  claim every day in @earlier_days { day.is_over() and is_proper(day) }
  claim is_proper(@today)
  claim every at in 1..@earlier_days.size {
    @earlier_days[at].group_size() == size_after(@earlier_days[at - 1])
  }
  claim if @earlier_days.last() is some(yesterday) { @today.group_size() == size_after(yesterday) }
  // A day that has been played never changes.
  claim every method {
    @seed == old @seed
      and @earlier_days.size >= old @earlier_days.size
      and @earlier_days[..old @earlier_days.size] == old @earlier_days
  }

spec fn is_proper(day: Day) -> Bool {
  2 <= day.group_size() <= 8 and is_full_day(day.script, day.group_size())
}

// One more traveler after a day that was kept, and otherwise one fewer, from 2 to 8.
spec fn size_after(day: Day) -> Int {
  if day.was_kept_current() { min(day.group_size() + 1, 8) } else { max(day.group_size() - 1, 2) }
}

pub fn Week.new(size: GroupSize, seed: Int) -> Week {
  claim result.earlier_days.is_empty() and result.today.group_size() == size
  claim result.today.at == 0 and result.today.answers.is_empty()

  Week { seed, today: new_day(size, seed, 0) }
}

// Opens the day after a week's finished days. It returns none if they leave no such day.
pub fn Week.carry_on(days: [Day], seed: Int) -> Week? {
  claim (result is not none) == (could_be_a_week(days) and days.size < 5)
  claim if result is some(week) {
    week.earlier_days == days and week.today.at == 0 and week.today.answers.is_empty()
  }

  if not could_be_a_week(days) or not has_days_left(days) { return none }
  today = new_day(next_size(days[days.size - 1]), seed, days.size)
  Week { seed, earlier_days: days, today }
}

pub fn has_days_left(finished: [Day]) -> Bool {
  claim result == (finished.size < 5)

  finished.size < weekdays.size
}

fn new_day(size: GroupSize, seed: Int, weekday: Size) -> Day {
  var rng = random.stream(seed, weekday)
  Day(plan_day(size, edit rng))
}

// Monday is 0.
pub fn Week.weekday(self) -> Size { @earlier_days.size }

pub fn Week.is_last_day(self) -> Bool {
  claim result == (@earlier_days.size == 4)

  @weekday() + 1 == weekdays.size
}

pub fn Week.step(edit self) { @today.step() }

pub fn Week.direct_to(edit self, chosen: Gate) -> Verdict? { @today.direct_to(chosen) }

pub fn Week.tomorrows_size(self) -> GroupSize {
  claim result == size_after(@today)

  next_size(@today)
}

fn next_size(day: Day) -> GroupSize {
  claim if 2 <= day.group_size() <= 8 { result == size_after(day) }

  change = if day.was_kept_current() { 1 } else { -1 }
  (day.group_size() + change).clamp(smallest_group, largest_group)
}

// It does nothing before today is over, or on Friday.
pub fn Week.begin_tomorrow(edit self) {
  claim if old @today.is_over() and old @earlier_days.size < 4 {
    @earlier_days == old @earlier_days + [old @today] and @today.at == 0
  } else {
    identical(self, old self)
  }

  if not @today.is_over() or @is_last_day() { return }
  tomorrow = new_day(@tomorrows_size(), @seed, @weekday() + 1)
  @earlier_days.push(replace(edit @today, tomorrow))
}

pub fn Week.finished_days(self) -> List<Day> {
  claim result.size <= 5 and every day in result { day.is_over() }
  claim result.size == @earlier_days.size + Int(@today.is_over())
  claim every at, day in result { day == (@earlier_days.get(at) else @today) }
  claim result.is_empty() or could_be_a_week(result)

  if @today.is_over() { @earlier_days + [@today] } else { @earlier_days }
}

// Whether these could be the finished days of a week that has any.
pub fn could_be_a_week(days: [Day]) -> Bool {
  claim result
    == (1 <= days.size <= 5
      and (every day in days { day.is_over() and is_proper(day) })
      and every at in 1..days.size { days[at].group_size() == size_after(days[at - 1]) })

  for at, day in days {
    if GroupSize.of(day.group_size()) is none { return false }
    if not day.is_over() or not has_every_question(day.script) { return false }
    if at > 0 and day.group_size() != next_size(days[at - 1]) { return false }
  }

  1 <= days.size <= weekdays.size
}

// Wherever a week is left, carrying it on opens the day that was next, with the same size of group.
pub proof fn carries_on_as_if_never_left(week: Week, seed: Int) {
  spec days = week.finished_days()
  spec size = if week.today.is_over() { week.tomorrows_size() } else { week.today.group_size() }
  claim if 1 <= days.size < 5 and Week.carry_on(days, seed) returns carried {
    carried is some(again) and again.finished_days() == days and again.today.group_size() == size
  }
}

// A kept day counts for the whole group, or for one fewer after a slip.
pub proof fn counts_whole_group_or_one_fewer(week: Week) {
  claim every day in week.finished_days() {
    if day.flights_kept() is some(flights) {
      flights == day.group_size() - Int(day.count(:right) < day.answers.size)
    }
  }

  prove every day in week.finished_days() {
    if day.flights_kept() is some(flights) {
      flights == day.group_size() - Int(day.count(:right) < day.answers.size)
    }
  } by {
    if day.was_kept_current() { kept_day_counts_its_group(day) }
  }
}
