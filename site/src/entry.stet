// A week's finished days, with all else that its report shows.
import ./cast { Person, Traveler, group_for }
import ./day { Day }
import ./planner { largest_group }
import ./settings { Pace }
import ./week { Week }

// `groups` has each day's travelers. The report's boarding pass shows the first few of `party`.
pub data Entry {
  id: Text,
  began: Moment,
  pace: Pace,
  days: List<Day>,
  groups: List<List<Traveler>>,
  party: List<Person>,
}

pub fn Entry.new(id: Str, week: Week, pace: Pace, began: Moment) -> Entry {
  claim result.days == week.finished_days() and result.pace == pace and result.began == began

  party = group_for(week.seed, 0, largest_group).map(traveler => traveler.person)
  Entry { id, began, pace, days: [], groups: [], party }.brought_up_to(week)
}

// The same entry, with the days that its week has finished since. A week that's carried on has a
// new seed, so only the new days' travelers come from that.
pub fn Entry.brought_up_to(self, week: Week) -> Entry {
  claim result == Entry { ..self, days: week.finished_days(), groups: result.groups }
  claim result.groups.size == result.days.size
  claim every at, group in result.groups {
    if at < @groups.size { group == @groups[at] }
  }

  days = week.finished_days()
  groups = List.filled_by(days.size, at => {
    @groups.get(at) else group_for(week.seed, at, days[at].group_size())
  })

  Entry { ..self, days, groups }
}
