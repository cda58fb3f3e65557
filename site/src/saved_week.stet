// An entry as it's saved. Anything may have happened to it since, so reading it checks every rule.
import json { Json }
import ./cast { Person, Traveler, group_for }
import ./entry { Entry }
import ./planner { largest_group, plan_day }
import ./saved_day { SavedDay, describes }
import ./settings { Pace }
import ./week { could_be_a_week }

pub data SavedWeek {
  began: Moment,
  pace: Pace,
  days: List<SavedDay>,
  groups: List<List<Traveler>>,
  party: List<Person>,
}

pub SavedWeek is Json

pub fn SavedWeek.new(entry: Entry) -> SavedWeek {
  claim describes_entry(result, entry)

  SavedWeek {
    began: entry.began,
    pace: entry.pace,
    days: entry.days.map(day => SavedDay(day)),
    groups: entry.groups,
    party: entry.party,
  }
}

spec fn describes_entry(saved: SavedWeek, entry: Entry) -> Bool {
  saved.began == entry.began
    and saved.pace == entry.pace
    and saved.groups == entry.groups
    and saved.party == entry.party
    and saved.days.size == entry.days.size
    and every at, day in entry.days { describes(saved.days[at], day) }
}

// `id` is the key that it was saved under. It returns none if any part breaks a rule of the game.
pub fn SavedWeek.read(self, id: Str) -> Entry? {
  claim if result is some(entry) {
    entry.id == id and describes_entry(self, entry) and is_sound(entry)
  }

  claim if result is some(entry) { could_be_a_week(entry.days) }
  claim every entry: Entry {
    if entry.id == id and describes_entry(self, entry) and is_sound(entry) { result == entry }
  }

  // Nothing is drawn afresh, so a later version's way of drawing can't change a saved week.
  claim never uses plan_day
  claim never uses group_for

  var entry = Entry { id, began: @began, pace: @pace, days: [], groups: @groups, party: @party }
  for day in @days { entry.days.push(try day.replay()) }
  if not is_sound(entry) { return none }
  entry
}

// Whether saving this in the other's place would leave every saved day as it is. One that can't be
// read has no days to keep.
pub fn SavedWeek.may_replace(self, other: SavedWeek) -> Bool {
  claim result
    == (other.read("") is none
      or ((every at, day in other.days { @days.get(at) == day })
        and every at, group in other.groups { @groups.get(at) == group }))

  (begins_with(@days, other.days) and begins_with(@groups, other.groups)) or other.read("") is none
}

fn begins_with<T: Equal>(items: [T], first: [T]) -> Bool {
  first.size <= items.size and items[..first.size] == first
}

fn is_sound(entry: Entry) -> Bool {
  could_be_a_week(entry.days)
    and entry.groups.map(group => group.size) == entry.days.map(day => day.group_size())
    and entry.groups.all(can_be_told_apart)
    and entry.party.size == largest_group
    and are_all_different(entry.party)
}

fn can_be_told_apart(group: [Traveler]) -> Bool {
  are_all_different(group.map(traveler => traveler.person))
    and are_all_different(group.map(traveler => traveler.city))
}

fn are_all_different<T: Equal>(items: [T]) -> Bool {
  for at, item in items {
    if items[..at].has(item) { return false }
  }

  true
}
