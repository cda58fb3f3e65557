import ./board { Gate }
import ./planner { GroupSize }
import ./script { Cue }
import ./week { Week, finish_today }

// A week that has a finished day for each number of wrong answers.
pub fn entry_of(
  slips: [Int],
  size: GroupSize = 3,
  pace: Pace = :brisk,
  began_ms: u32 = 0,
  seed: Int = 1,
) -> Entry {
  var week = Week(size, seed)
  for wrong in slips {
    finish_today(edit week, wrong)
    week.begin_tomorrow()
  }

  Entry("week", week, pace, Moment.checked_from_ms(began_ms) else never)
}

test "any week reads back as it was played, however far it got" (
  size: GroupSize,
  pace: Pace,
  began_ms: u32,
  seed: Int,
  slips: [u8; 5],
) {
  entry = entry_of(slips[..each(1..=5)].map(wrong => Int(wrong) % 4), size, pace, began_ms, seed)
  expect json.decode<SavedWeek>(json.encode(SavedWeek(entry))).read("week") == entry
}

// A flawless day of two. Each asker goes to a new gate first, so any order of askers is fair.
fn week_asking(askers: [Size], ending: [Cue] = []) -> SavedWeek {
  var day = SavedDay { gates: [0, 1], cues: [], choices: [] }
  for turn, flight in askers {
    day.cues += [:announce(:move(flight, Gate(turn + 2))), :ask(flight)]
    day.choices.push(Gate(turn + 2))
  }

  day.cues += ending
  expect day.replay() is not none
  SavedWeek { ..SavedWeek(entry_of([0], size: 2)), days: [day] }
}

test "a week isn't read if a day has the wrong questions" {
  expect week_asking([0, 1, 0, 1]).read("week") is not none
  expect week_asking([0, 1, 0]).read("week") is none
  expect week_asking([0, 1, 0, 1, 0]).read("week") is none
  expect week_asking([0, 1, 1, 0]).read("week") is none
  expect week_asking([0, 1, 0, 1], [:announce(:swap(0, 1))]).read("week") is none

  // The third traveler never asks.
  var week = week_asking([0, 1, 0, 1, 0])
  week.days[0].gates.push(11)
  week.groups = entry_of([0], size: 3).groups
  expect week.read("week") is none
}

type Damage =
  | shared_gate
  | no_days
  | sixth_day
  | skipped_day
  | missing_group
  | missing_traveler
  | shared_city
  | shared_person
  | small_party
  | repeat_in_party

test "a week isn't read if any part of it is damaged" {
  // The groups are 4, 3, 2, 2 and 2.
  var week = SavedWeek(entry_of([2, 2, 2, 2, 2], size: 4))
  expect week.read("week") is not none
  match each(Damage.all) {
    :shared_gate => week.days[4].gates[1] = week.days[4].gates[0]
    :no_days => week = SavedWeek { ..week, days: [], groups: [] }
    :sixth_day => {
      week.days.push(week.days[4])
      week.groups.push(week.groups[4])
    }
    :skipped_day => {
      _ = week.days.remove(1)
      _ = week.groups.remove(1)
    }
    :missing_group => week.groups.truncate(4)
    :missing_traveler => week.groups[1].truncate(2)
    :shared_city => week.groups[1][2].city = week.groups[1][0].city
    :shared_person => week.groups[1][2].person = week.groups[1][0].person
    :small_party => week.party.truncate(3)
    :repeat_in_party => week.party[1] = week.party[0]
  }

  expect week.read("week") is none
}

test "a week may only replace one whose days and travelers it keeps, or one that can't be read" {
  (monday, tuesday) = (SavedWeek(entry_of([0])), SavedWeek(entry_of([0, 0])))
  expect tuesday.may_replace(monday) and tuesday.may_replace(tuesday)
  expect not monday.may_replace(tuesday)
  expect not SavedWeek(entry_of([0, 1, 0])).may_replace(tuesday)
  expect not SavedWeek { ..tuesday, groups: entry_of([0, 0], seed: 2).groups }.may_replace(monday)
  expect monday.may_replace(SavedWeek { ..tuesday, groups: [] })
}
