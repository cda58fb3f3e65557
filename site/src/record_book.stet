// What a day does to the player's records. records.stet keeps them in the browser.
import json { Json }
import ./day { Day, flights_earned }
import ./settings { Pace }

pub data Record { pace: Pace, flights: Size }
pub Record is Json

// The records come from storage, so they may be in any order, and a pace may have several.
pub fn best_in(records: [Record], pace: Pace) -> Size? {
  claim (result is none) == records.all(record => record.pace != pace)
  claim if result is some(best) {
    records.has(Record { pace, flights: best }) and every record in records {
      if record.pace == pace { record.flights <= best }
    }
  }

  var best: Size? = none
  for record in records {
    if record.pace == pace { best = max(record.flights, best else 0) }
  }

  best
}

pub fn enter_day(edit records: List<Record>, pace: Pace, day: Day) {
  // Only a day that was kept current can set a record, and only for the pace that it was played at.
  claim if day.was_kept_current() {
    best_in(records, pace) == max(flights_earned(day), best_in(old records, pace) else 0)
  } else {
    records == old records
  }

  claim every other: Pace {
    if other != pace { best_in(records, other) == best_in(old records, other) }
  }

  // No record ever goes down, or is lost.
  claim every was in old records {
    best_in(records, was.pace) is some(best) and best >= was.flights
  }

  flights = day.flights_kept() else return
  if best_in(records, pace) is some(best) and best >= flights { return }
  records.retain(record => record.pace != pace)
  records.push(Record { pace, flights })
}
