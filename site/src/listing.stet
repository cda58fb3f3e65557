// Which saved weeks the logbook lists, and which days its findings count.
import ./day { Day }
import ./entry { Entry }
import ./findings { answers_judged }
import ./saved_week { SavedWeek }
import ./settings { Pace }
import ./verdict { Verdict }

// The weeks that can be read, newest first.
pub fn read_weeks(saved: Map<Text, SavedWeek>) -> List<Entry> {
  claim every entry in result {
    saved.get(entry.id) is some(week) and week.read(entry.id) == entry
  }

  claim every id, week in saved {
    if week.read(id) is some(entry) { result.has(entry) }
  }

  claim are_distinct(result)
  claim every at in 1..result.size { result[at - 1].began >= result[at].began }

  var entries = List<Entry>()
  for id, week in saved {
    invariant are_distinct(entries) and every entry in entries { not _rest.has(entry.id) }

    if week.read(id) is some(entry) { entries.push(entry) }
  }

  // The id settles a tie, so that every tab has the same order.
  entries.sort_by(entry => (entry.began, entry.id[..]))
  entries.reverse()
  entries
}

spec fn are_distinct(entries: [Entry]) -> Bool {
  every later in 0..entries.size {
    every earlier in 0..later { entries[earlier].id != entries[later].id }
  }
}

// A pace of none stands for all of them.
pub fn at_pace(entries: [Entry], pace: Pace?) -> List<Entry> {
  claim if pace is none { result == entries }
  claim if pace is some(only) { result == entries.filter(entry => entry.pace == only) }

  entries.filter(entry => pace is none or entry.pace == pace)
}

// The findings count each day of the listed weeks once, and nothing else.
pub fn days_in(entries: [Entry]) -> List<Day> {
  claim result == entries.flat_map(entry => entry.days)

  // So their totals are those of the weeks' own reports, added up.
  claim every verdict: Verdict {
    answers_judged(result, verdict) == entries.sum(entry => answers_judged(entry.days, verdict))
  }

  var days = List<Day>()
  for entry in entries { days.extend(entry.days) }
  days
}
