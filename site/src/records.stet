// The most flights that the player has kept current at each pace, which is kept in their browser.
import storage
import ./day { Day }
import ./record_book { Record, best_in, enter_day }
import ./settings { Pace }

live saved = storage.slot("records", List<Record>())

pub fn best_at(pace: Pace) -> Size? { best_in(@saved.value, pace) }

pub fn note_day(pace: Pace, day: Day) {
  if day.was_kept_current() { @saved.change(records => enter_day(edit records, pace, day)) }
}
