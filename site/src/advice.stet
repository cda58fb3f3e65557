// What the report may suggest for the player's next week.
import ./day { Day }
import ./planner { largest_group, smallest_group }
import ./settings { Pace }

pub table Suggestion | words: Str {
  slower_pace        | "a slower pace"
  quicker_pace       | "a quicker pace"
  smaller_group      | "a smaller group"
  larger_group       | "a larger group"
}

fn Suggestion.can_be_followed(self, days: [Day], pace: Pace) -> Bool {
  match self {
    :slower_pace => Pace.all.any(other => other.time > pace.time)
    :quicker_pace => Pace.all.any(other => other.time < pace.time)
    :smaller_group => days.all(day => day.group_size() > smallest_group)
    :larger_group => days.all(day => day.group_size() < largest_group)
  }
}

// Names those that can be followed, as in "a slower pace or a smaller group", if any can.
pub fn suggest(options: [Suggestion], days: [Day], pace: Pace) -> Text? {
  open = options.filter(option => option.can_be_followed(days, pace))
  if open.is_empty() { return none }
  open.map(option => "{option.words}").join(" or ")
}
