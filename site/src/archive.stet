// The weeks that are kept in the browser. Each has a key of its own. Several tabs may be playing
// one week, so a save there may only add days.
import json
import router
import storage
import ./entry { Entry }
import ./records
import ./saved_week { SavedWeek }

type Stored = missing | damaged | week(SavedWeek)

// This only reads. A change that was made through it, and refused, would go along with every later
// one, whatever had been saved meanwhile.
live loaded = storage.records<SavedWeek>("weeks")

// `loaded` doesn't hear this tab's own writes, so the tab keeps track of the weeks that it touches.
var touched = Map<Text, Stored>()

// The weeks that this tab has yet to get on disk. That takes a moment, and a reload in that moment
// would lose them, but a slot is written at once.
live unwritten =
  storage.slot("unwritten weeks", Map<Text, SavedWeek>(), area: :session, shows_notice: false)

live other_tabs = storage.watch("weeks/", on.outside_change: catch_up())

var is_busy = false
var was_last_save_refused = false

live on_disk = weeks_on_disk()

pub live weeks = weeks_to_list()
pub live is_loading = @loaded.is_loading
pub live is_unavailable = @loaded.is_unavailable
pub live has_failed = @was_last_save_refused and not @unwritten.value.is_empty()

// This counts those that can't be read too.
pub live week_count = all_ids().size

fn all_ids() -> Set<Text> {
  ids = @loaded.all.keys() + @loaded.unreadable + @touched.keys() + @unwritten.value.keys()
  Set.of(ids).filter(id => @touched.get(id) is not some(:missing) or @unwritten.value.has(id))
}

fn weeks_on_disk() -> Map<Text, SavedWeek> {
  var found = copy @loaded.all
  for id, known in @touched {
    if known is :week(week) { found[id] = week } else { _ = found.swap_remove(id) }
  }

  found
}

fn weeks_to_list() -> Map<Text, SavedWeek> {
  var listed = copy @on_disk
  for id, week in @unwritten.value {
    if listed.get(id) is some(saved) and not week.may_replace(saved) { continue }
    listed[id] = week
  }

  listed
}

// It writes the whole week, so one that was deleted meanwhile comes back with all its days.
pub fn save(entry: Entry) {
  if is_overtaken(entry) { return }
  @unwritten.change(pending => pending[entry.id] = SavedWeek(entry))
  write_unwritten()
}

// Whether another tab has saved a day of this week that the entry lacks.
pub fn is_overtaken(entry: Entry) -> Bool {
  not SavedWeek(entry).may_replace(@weeks.get(entry.id) else return false)
}

pub fn was_refused(id: Str) -> Bool { @has_failed and @unwritten.value.has(id) }

fn may_save(week: SavedWeek, over: Stored) -> Bool {
  claim if over is :week(other) { result == week.may_replace(other) } else { result }

  if over is :week(other) { week.may_replace(other) } else { true }
}

// Reads, saves and deletions take turns, so that none acts on what another is about to change.
fn in_turn<T>(work: fn() -> T) -> T {
  while @is_busy { await until not @is_busy }
  @is_busy = true
  on_exit(() => @is_busy = false)
  await work()
}

task finish_saving {
  await until not @is_loading
  write_unwritten()
}

task ask_before_leaving {
  run while not @unwritten.value.is_empty()

  await router.ask_before_leaving("Leave, and lose what hasn't been saved?")
}

action write_unwritten() {
  queue if running

  await in_turn(() => {
    @was_last_save_refused = false
    for id, week in copy @unwritten.value {
      if await write(id, week) { forget(id, week) } else { @was_last_save_refused = true }
    }
  })
}

// Returns false if it's still to be saved. A week that another tab has overtaken never will be.
fn write(id: Str, week: SavedWeek) -> Bool {
  // What the tab has heard may be out of date, so only the disk can say that no day would be lost.
  claim before Storage.set_file(_, _) {
    last read(id) returned some(found) and (found is not :week(other) or week.may_replace(other))
  }

  found = await read(id) else return false
  @touched[id] = found
  if not may_save(week, found) { return true }
  file = Files.from_bytes("", "", json.encode(week))
  if not await Storage.set_file("weeks/{id}", file) { return false }
  @touched[id] = :week(week)
  true
}

// The week stays unwritten if it has gained a day meanwhile.
fn forget(id: Str, week: SavedWeek) {
  if @unwritten.value.get(id) == week {
    @unwritten.change(pending => pending.retain((other, _) => other != id))
  }
}

// A week that the browser refused gives way to any days that another tab has saved meanwhile.
action catch_up() {
  restart if running

  await in_turn(() => {
    var found = Map<Text, Stored>()
    for id in Set.of(@touched.keys() + @unwritten.value.keys()) {
      found[id] = await read(id) else continue
    }

    for id, known in found {
      @touched[id] = known
      if @unwritten.value.get(id) is some(week) and not may_save(week, known) { forget(id, week) }
    }
  })
}

// Returns none if the browser wouldn't say.
fn read(id: Str) -> Stored? {
  match await Storage.get_file("weeks/{id}") {
    :failed(_) => none
    :missing => some(:missing)
    :found(file) => {
      text = (try await Files.read_bytes(file)).utf8() else return some(:damaged)
      some(:week(json.try_decode<SavedWeek>(text) else return some(:damaged)))
    }
  }
}

// These return false if any week is left, and nothing tries it again.
pub fn delete(id: Str) -> Bool { await erase(Set.of([id])) }

pub fn delete_all() -> Bool { await erase(all_ids()) }

fn erase(ids: Set<Text>) -> Bool {
  (loaded_before, unwritten_before) = (copy @loaded.all, copy @unwritten.value)
  is_done = await in_turn(() => {
    if not await records.save_apart_from(@on_disk.filter((id, _) => ids.has(id))) { return false }
    var erased = List<Text>()
    for id in ids {
      // Hundreds of weeks take a while, in which another tab may add a day to one.
      if @loaded.all.get(id) is some(week) and loaded_before.get(id) != week { continue }
      if await Storage.set_file("weeks/{id}", none) { erased.push(id) }
    }

    for id in erased {
      @touched[id] = :missing
      if unwritten_before.get(id) is some(week) { forget(id, week) }
    }

    erased.size == ids.size
  })

  // There may be room for a week that was refused.
  if is_done { write_unwritten() }
  is_done
}
