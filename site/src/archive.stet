// The weeks that are kept in the browser. Each has a key of its own. Several tabs may be playing
// one week, so a save there may only add days.
import json
import storage
import ./entry { Entry }
import ./saved_week { SavedWeek }

live saved = storage.records<SavedWeek>("weeks")

// The weeks that this tab has saved since everything was last on disk. A record takes a moment to
// get there, and a reload in that moment would lose it, but a slot is written at once.
live unwritten =
  storage.slot("unwritten weeks", Map<Text, SavedWeek>(), area: :session, shows_notice: false)

live other_tabs = storage.watch("weeks/", on.outside_change: give_way())

pub live weeks = @saved.all
pub live is_loading = @saved.is_loading
pub live is_unavailable = @saved.is_unavailable
pub live has_failed = @saved.has_failed

// This counts those that can't be read too.
pub live week_count = @saved.all.size + @saved.unreadable.size

// It writes the whole week, so one that was deleted meanwhile comes back with all its days.
pub fn save(entry: Entry) {
  week = SavedWeek(entry)
  if may_save(entry.id, week) { write(entry.id, week) }
}

// Whether another tab has saved a day of this week that the entry lacks.
pub fn is_overtaken(entry: Entry) -> Bool { not may_save(entry.id, SavedWeek(entry)) }

fn may_save(id: Str, week: SavedWeek) -> Bool {
  claim if @saved.all.get(id) is some(other) { result == week.may_replace(other) } else { result }

  week.may_replace(@saved.all.get(id) else return true)
}

fn write(id: Str, week: SavedWeek) {
  @saved.set(id, week)
  @unwritten.change(pending => pending[id] = copy week)
}

task finish_saving {
  await until not @saved.is_loading
  for id, week in @unwritten.value {
    if may_save(id, week) { @saved.set(id, week) }
  }

  loop {
    await until @saved.is_saved and not @unwritten.value.is_empty()
    @unwritten.set(Map())
  }
}

// A week that the browser refused hides the one on disk, and the next save would write it there. So
// it gives way to any days that another tab has saved meanwhile.
action give_way() {
  restart if running

  for id in @unwritten.value.keys() {
    theirs = await read_from_disk(id) else continue
    if @unwritten.value.get(id) is some(ours) and not ours.may_replace(theirs) { write(id, theirs) }
  }
}

fn read_from_disk(id: Str) -> SavedWeek? {
  :found(file) = await Storage.get_file("weeks/{id}") else return none
  json.try_decode<SavedWeek>(try await Files.read_text(file))
}

pub fn was_refused(id: Str) -> Bool { @has_failed and @unwritten.value.has(id) }

pub fn delete(id: Str) {
  @saved.remove(id)
  if @unwritten.value.has(id) {
    @unwritten.change(pending => pending.retain((other, _) => other != id))
  }
}

pub fn delete_all() {
  for id in @saved.all.keys() + @saved.unreadable { @saved.remove(id) }
  @unwritten.set(Map())
}
