// The most flights that the player has kept current at each pace, which is kept in their browser.
import json
import storage
import ./archive
import ./day { Day }
import ./record_book { Record, best_in, best_of, covers, enter, enter_day, with_weeks }
import ./saved_week { SavedWeek }
import ./settings { Pace }

live saved = storage.slot("records", List<Record>(), shows_notice: false)

// A crash can undo a minute of a slot's saves, so each record is copied to the disk as well. A copy
// is named for its pace and its number, so no tab can replace one with a lower.
live copies = storage.records<Record>("record copies")
var own_copies = List<Record>()
live on_disk = @copies.all.values() + @own_copies

// The records as they stood when the logbook last changed, and the weeks that it had then.
var with_logbook = List<Record>()
var counted = Map<Text, SavedWeek>()

live all = @saved.value + @on_disk + @with_logbook

pub var is_loading = true
pub live has_failed = @saved.has_failed and not covers(@on_disk, @saved.value)

pub fn best_at(pace: Pace) -> Size? { best_in(@all, pace) }

pub fn note_day(pace: Pace, day: Day) {
  if day.was_kept_current() { @saved.change(records => enter_day(edit records, pace, day)) }
}

task count_weeks {
  run while not @copies.is_loading and not archive.is_loading
  restart on archive.weeks

  changed = archive.weeks.filter((id, week) => @counted.get(id) != week)
  @with_logbook = best_of(with_weeks(@all, changed))
  @counted = archive.weeks
  @is_loading = false
}

// A deletion may have made room for a record that was refused.
task save_records {
  run while not @is_loading
  restart on @all, archive.week_count

  await save_best()
}

fn save_best() {
  best = best_of(@all)
  if @saved.has_failed or not covers(@saved.value, best) {
    @saved.change(records => for record in best { enter(edit records, record) })
  }

  for record in best {
    if covers(@on_disk, [record]) { continue }
    file = Files.from_bytes("", "", json.encode(record))
    key = "record copies/{record.pace.name} {record.flights}"
    if await Storage.set_file(key, file) { @own_copies.push(record) }
  }
}

// Saves the records that these weeks have set. It returns false if the browser would keep one
// nowhere else.
pub fn save_apart_from(weeks: Map<Text, SavedWeek>) -> Bool {
  if covers(@on_disk, with_weeks(@on_disk, weeks)) { return true }
  await save_best()

  // The slot's value would include a change that was refused.
  in_slot = json.try_decode<List<Record>>(Storage.get(:local, "records") else "") else []
  stored = in_slot + @on_disk
  covers(stored, with_weeks(stored, weeks))
}
