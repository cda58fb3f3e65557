// What a day or a saved week does to the player's records. records.stet keeps them in the browser.
import json { Json }
import ./day { Day, flights_earned }
import ./findings { capacity }
import ./saved_week { SavedWeek }
import ./settings { Pace }

pub data Record { pace: Pace, flights: Size }
pub Record is Json

// The records come from storage, so they may be in any order, and a pace may have several.
pub fn best_in(records: [Record], pace: Pace) -> Size? {
  claim (result is none) == records.all(record => record.pace != pace)
  claim if result is some(best) {
    records.has(Record { pace, flights: best }) and every record in records {
      if record.pace == pace { record.flights <= best }
    }
  }

  var best: Size? = none
  for record in records {
    if record.pace == pace { best = max(record.flights, best else 0) }
  }

  best
}

// One record for each pace that has any.
pub fn best_of(records: [Record]) -> List<Record> {
  claim every pace: Pace { best_in(result, pace) == best_in(records, pace) }

  var best = List<Record>()
  for record in records { enter(edit best, record) }
  best
}

pub fn enter_day(edit records: List<Record>, pace: Pace, day: Day) {
  // Only a day that was kept current can set a record, and only for the pace that it was played at.
  claim if day.was_kept_current() {
    best_in(records, pace) == max(flights_earned(day), best_in(old records, pace) else 0)
  } else {
    records == old records
  }

  claim every other: Pace {
    if other != pace { best_in(records, other) == best_in(old records, other) }
  }

  // No record ever goes down, or is lost.
  claim every was in old records {
    best_in(records, was.pace) is some(best) and best >= was.flights
  }

  enter(edit records, Record { pace, flights: day.flights_kept() else return })
}

pub fn enter(edit records: List<Record>, record: Record) {
  claim best_in(records, record.pace)
    == max(record.flights, best_in(old records, record.pace) else 0)
  claim every other: Pace {
    if other != record.pace { best_in(records, other) == best_in(old records, other) }
  }

  if covers(records, [record]) { return }
  records.retain(other => other.pace != record.pace)
  records.push(record)
}

// Whether none of the others would raise a record.
pub fn covers(records: [Record], others: [Record]) -> Bool {
  claim result == every other in others {
    any record in records {
      record.pace == other.pace and record.flights >= other.flights
    }
  }

  others.all(other => best_in(records, other.pace) is some(best) and best >= other.flights)
}

pub fn with_weeks(saved: [Record], weeks: Map<Text, SavedWeek>) -> List<Record> {
  // No record is below the number that the logbook shows for a week, or below one that's saved.
  claim every id, week in weeks {
    if record_set_by(id, week) is some(record) { covers(result, [record]) }
  }

  claim every record in saved { result.has(record) }

  // Nothing else raises one, so a week that can't be read doesn't.
  claim every record in result {
    saved.has(record) or any id, week in weeks { record_set_by(id, week) == record }
  }

  var records: List<Record> = saved
  for id, week in weeks {
    // Reading a week is slow, and few have a group that's larger than the record.
    if best_in(records, week.pace) is some(best) and week.days.all(day => day.gates.size <= best) {
      continue
    }

    records.push(record_set_by(id, week) else continue)
  }

  records
}

fn record_set_by(id: Str, week: SavedWeek) -> Record? {
  claim if week.read(id) is some(entry) and capacity(entry.days) is some(flights) {
    result == Record { pace: entry.pace, flights }
  } else {
    result is none
  }

  Record { pace: week.pace, flights: try capacity((try week.read(id)).days) }
}
