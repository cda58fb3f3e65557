// The weeks that are kept in the browser. Each has a key of its own, and only the tab that's
// playing it saves there, so tabs can't undo each other's saves.
import storage
import ./entry { Entry }
import ./saved_week { SavedWeek }

live saved = storage.records<SavedWeek>("weeks")

pub live weeks = @saved.all
pub live week_count = @saved.all.size + @saved.unreadable.size
pub live is_loading = @saved.is_loading

// It writes the whole week, so one that was deleted meanwhile comes back with all its days.
pub fn save(entry: Entry) { @saved.set(entry.id, SavedWeek(entry)) }

pub fn delete(id: Str) { @saved.remove(id) }

pub fn delete_all() {
  for id in @saved.all.keys() + @saved.unreadable { @saved.remove(id) }
}
