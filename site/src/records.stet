// The largest group that the player has kept current at each pace, which is kept in their browser.
import json { Json }
import storage
import ./settings { Pace }

data Record { pace: Pace, flights: Size }
Record is Json

live saved = storage.slot("records", List<Record>())

pub fn best_at(pace: Pace) -> Size? {
  @saved.value.first_where(record => record.pace == pace)?.flights
}

pub fn note_kept(pace: Pace, flights: Size) {
  @saved.change(records => {
    if records.any(record => record.pace == pace and record.flights >= flights) { return }
    records.retain(record => record.pace != pace)
    records.push(Record { pace, flights })
  })
}
