// The weeks that are kept in the browser. Each has a key of its own, and only the tab that's
// playing it saves there, so tabs can't undo each other's saves.
import storage
import ./entry { Entry }
import ./saved_week { SavedWeek }

live saved = storage.records<SavedWeek>("weeks")

// The weeks that this tab has saved since everything was last on disk.
var unwritten = Set<Text>()

pub live weeks = @saved.all
pub live is_loading = @saved.is_loading
pub live is_unavailable = @saved.is_unavailable
pub live has_failed = @saved.has_failed

// This counts those that can't be read too.
pub live week_count = @saved.all.size + @saved.unreadable.size

// It writes the whole week, so one that was deleted meanwhile comes back with all its days.
pub fn save(entry: Entry) {
  @saved.set(entry.id, SavedWeek(entry))
  @unwritten.add(entry.id)
}

task note_written {
  restart on @saved.is_saved, @unwritten.size

  if @saved.is_saved { @unwritten.clear() }
}

pub fn was_refused(id: Str) -> Bool { @has_failed and @unwritten.has(id) }

pub fn delete(id: Str) { @saved.remove(id) }

pub fn delete_all() {
  for id in @saved.all.keys() + @saved.unreadable { @saved.remove(id) }
}
