// The weeks that are kept in the browser. Each has a key of its own, and only the tab that's
// playing it saves there, so tabs can't undo each other's saves.
import storage
import ./entry { Entry }
import ./saved_week { SavedWeek }

live saved = storage.records<SavedWeek>("weeks")

// The weeks that this tab has saved since everything was last on disk. A record takes a moment to
// get there, and a reload in that moment would lose it, but a slot is written at once.
live unwritten =
  storage.slot("unwritten weeks", Map<Text, SavedWeek>(), area: :session, shows_notice: false)

pub live weeks = @saved.all
pub live is_loading = @saved.is_loading
pub live is_unavailable = @saved.is_unavailable
pub live has_failed = @saved.has_failed

// This counts those that can't be read too.
pub live week_count = @saved.all.size + @saved.unreadable.size

// It writes the whole week, so one that was deleted meanwhile comes back with all its days.
pub fn save(entry: Entry) {
  week = SavedWeek(entry)
  @saved.set(entry.id, week)
  @unwritten.change(pending => pending[entry.id] = copy week)
}

task finish_saving {
  for id, week in @unwritten.value { @saved.set(id, week) }
  loop {
    await until @saved.is_saved and not @unwritten.value.is_empty()
    @unwritten.set(Map())
  }
}

pub fn was_refused(id: Str) -> Bool { @has_failed and @unwritten.value.has(id) }

pub fn delete(id: Str) {
  @saved.remove(id)
  if @unwritten.value.has(id) {
    @unwritten.change(pending => pending.retain((other, _) => other != id))
  }
}

pub fn delete_all() {
  for id in @saved.all.keys() + @saved.unreadable { @saved.remove(id) }
  @unwritten.set(Map())
}
