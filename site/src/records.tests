import json
import test_tabs { BrowserTab, css, open_blank_tab, open_tab }
import ./logbook { delete_all, delete_row, rows, totals, warnings }
import ./planner { GroupSize }
import ./player { Player, all_day, new_player, with_slips }
import ./saved_week { SavedWeek, entry_of }
import ./week_list { carry_on }

with test_tabs

test "a record is saved as soon as it's earned, and only for its own pace" {
  var player = new_player(size: 3)
  player.play_day(all_day(:right, 3))
  player.leave_evening()
  player.play_day([:right, :previous, :previous, :right, :right, :right])
  player.tab.reload()
  expect player.tab.texts(css(".record")) == ["Your record at this pace: 3 flights"]
  player.tab.click("Stroll")
  expect player.tab.count(css(".record")) == 0
}

test "only a larger group beats the record" {
  for (size, stamps) in [
    (3, List<Text>()),
    (2, ["Your record is 3"]),
    (3, ["Your record is 3"]),
    (4, ["New record, up from 3"]),
  ] {
    var player = new_player(size: size)
    player.play_day(all_day(:right, size))
    player.end_week()
    expect player.tab.texts(css(".stamp")) == stamps
  }
}

test "a saved record stands, and a day with a slip has to beat it with one flight fewer" {
  (wrong, stamp, record) = each((1, "Your record is 6", 6), (0, "New record, up from 6", 7))
  open_blank_tab().store(:local, "records", `[{"pace":"brisk","flights":6}]`)
  var player = new_player(size: 7, pace: "Brisk")
  player.play_day(with_slips(wrong, 7))
  player.end_week()
  expect player.tab.texts(css(".stamp")) == [stamp]
  player.tab.reload()
  expect player.tab.texts(css(".record")) == ["Your record at this pace: {record} flights"]
}

test "two tabs that play at once keep the better record and their own paces" {
  var first = new_player(size: 2), second = new_player(size: 4)
  second.play_day(all_day(:right, 4))
  second.tab.reload()
  second.tab.click("Stroll")
  first.play_day(all_day(:right, 2))
  first.end_week()
  expect first.tab.texts(css(".stub dd"))[2] == "Sprint"
  expect second.tab.count(css(".record")) == 0
  second.tab.click("Sprint")
  expect second.tab.texts(css(".record")) == ["Your record at this pace: 4 flights"]
}

test "a week isn't called a record once another tab has done better" {
  open_blank_tab().store(:local, "records", `[{"pace":"sprint","flights":2}]`)
  var first = new_player(size: 3), second = new_player(size: 4)
  second.play_day(all_day(:right, 4))
  first.play_day(all_day(:right, 3))
  first.end_week()
  expect first.tab.texts(css(".stamp")) == ["Your record is 4"]
}

fn store_record(tab: BrowserTab, flights: Int) {
  tab.store(:local, "records", `[{"pace":"sprint","flights":` + "{flights}}]")
}

test "the report and the first screen agree on the record, whenever another tab has set it" {
  (earlier, others) = each((2, 2), (2, 3), (2, 4), (3, 5), (4, 5))
  is_after_report = each(false, true)
  store_record(open_blank_tab(), earlier)
  var player = new_player(size: 3)
  if not is_after_report { store_record(player.tab, others) }
  player.play_day(all_day(:right, 3))
  player.end_week()
  if is_after_report and others > 3 { store_record(player.tab, others) }

  [stamp] = player.tab.texts(css(".stamp")) else panic("there's a record to compare with")
  is_new = stamp.starts_with("New record")
  expect is_new == (others <= 3) and player.tab.count(css(".beaten")) == Int(is_new)
  named = if is_new { "3" } else { stamp.replace("Your record is ", "") }
  player.tab.click("Play another week")
  expect player.tab.texts(css(".record")) == ["Your record at this pace: {named} flights"]
}

test "a record that another tab set unnoticed doesn't go down" {
  var player = new_player(size: 3)
  player.tab.store(:local, "records", `[{"pace":"sprint","flights":6}]`, is_heard: false)
  player.play_day(all_day(:right, 3))
  player.tab.reload()
  expect player.tab.texts(css(".record")) == ["Your record at this pace: 6 flights"]
}

test "a new record leaves the other paces' alone" {
  var player = new_player(size: 3)
  player.tab.store(
    :local,
    "records",
    `[{"pace":"stroll","flights":7},{"pace":"sprint","flights":2}]`,
  )
  player.play_day(all_day(:right, 3))
  player.tab.reload()
  expect player.tab.texts(css(".record")) == ["Your record at this pace: 3 flights"]
  player.tab.click("Stroll")
  expect player.tab.texts(css(".record")) == ["Your record at this pace: 7 flights"]
}

test "if a pace has been saved twice, its record is the better one" {
  tab = open_blank_tab()
  tab.store(:local, "records", `[{"pace":"brisk","flights":2},{"pace":"brisk","flights":5}]`)
  tab.visit("/")
  expect tab.texts(css(".record")) == ["Your record at this pace: 5 flights"]
}

test "saved settings that make no sense are ignored" {
  tab = open_blank_tab()
  tab.store(:local, "settings", `{"first_size": 40}`)
  tab.store(:local, "records", "lots")
  tab.visit("/")
  expect tab.count(css(".lineup li")) == 3 and tab.count(css(".record")) == 0
}

// The first screen's records at Stroll, Brisk and Sprint, with 0 for none.
fn records_shown(tab: BrowserTab) -> List<Int> {
  var shown = List<Int>()
  for pace in ["Stroll", "Brisk", "Sprint"] {
    tab.click(pace)
    shown.push(number_in(tab.texts(css(".record")).join("")))
  }

  shown
}

fn number_in(text: Str) -> Int { text.words().list().filter_map(word => word.to_int()).sum() }

// Opens a browser that has these weeks, and only this text for its records.
fn open_with(weeks: [SavedWeek], records: Str?, is_full: Bool = false) -> BrowserTab {
  tab = open_tab("/")
  for at, week in weeks { tab.store_file("weeks/{at}", json.encode(week)) }
  tab.store(:local, "records", records, is_heard: false)
  for pace in Pace.all {
    for flights in 1..=8 { tab.store_file("record copies/{pace.name} {flights}", none) }
  }

  tab.set_storage_full(is_full)
  tab.reload()
  tab
}

const sprint_of_2 = `[{"pace":"sprint","flights":2}]`

// A flawless Monday of 2 and Tuesday of 3.
fn week_of_3() -> SavedWeek { SavedWeek(entry_of([0, 0], size: 2, pace: :sprint)) }

test "a record that a crash took is back, and the stamp goes by it" {
  var player = Player { tab: open_with([week_of_3()], sprint_of_2) }
  tab = player.tab
  expect records_shown(tab) == [0, 0, 3]
  carry_on(tab)
  tab.click("Sound")
  player.play_day(with_slips(3, 4))
  player.end_week()
  expect tab.texts(css("h1")) == ["You can keep 3 flights current"]
  expect totals(tab)[0] == "12 of 15" and tab.texts(css(".stamp")) == ["Your record is 3"]
}

test "a record that only its week still had outlasts that week" {
  tab = open_with([week_of_3()], sprint_of_2)
  tab.click("Logbook")
  if each(true, false) { delete_row(tab, 1) } else { delete_all(tab) }
  tab.click("Play a week")
  expect records_shown(tab) == [0, 0, 3]
  tab.reload()
  expect records_shown(tab) == [0, 0, 3] and tab.stored_file("weeks/0") is none
}

test "each readable week raises the record at its own pace, and none lowers one" {
  (records, sprint) = each((sprint_of_2, 3), ("lots", 3), (sprint_of_2.replace("2", "6"), 6))
  stroll = SavedWeek(entry_of([0], size: 7, pace: :stroll))
  damaged = SavedWeek {
    ..SavedWeek(entry_of([0], size: 8, pace: each(:brisk, :sprint))),
    party: [],
  }

  expect records_shown(open_with([week_of_3(), stroll, damaged], records)) == [7, 0, sprint]
}

data Past { size: GroupSize, pace: Pace, slips: [u8; 2] }

test "each record is the best that was saved or that the logbook has shown, whatever is deleted" (
  played: [Past; 3],
  saved_size: GroupSize,
  saved_pace: Pace,
  row: u8,
) {
  weeks = played.map(past => {
    SavedWeek(entry_of(past.slips.map(wrong => Int(wrong) % 3), past.size, past.pace))
  })

  tab = open_with(weeks, json.encode([Record { pace: saved_pace, flights: saved_size }]))
  shown = records_shown(tab)
  tab.click("Logbook")
  var best = List.filled_by(3, at => if Pace.all[at] == saved_pace { Int(saved_size) } else { 0 })
  for line in rows(tab) {
    [pace, _, number, _] = line.split(',').list() else never
    at = Pace.all.find_where(each => each.label == pace) else never
    best[at] = max(best[at], number_in(number))
  }

  expect shown == best
  if row % 4 == 0 { delete_all(tab) } else { delete_row(tab, row % 4) }

  // The slot is as a crash might leave it.
  tab.store(:local, "records", none, is_heard: false)
  tab.reload()
  expect records_shown(tab) == best
}

test "on a full disk, only a week that's the last trace of a record can't be deleted" {
  lesser = SavedWeek(entry_of([0], size: 2, pace: :sprint, began_ms: 1))
  tab = open_with([week_of_3(), lesser], sprint_of_2, is_full: true)
  expect records_shown(tab) == [0, 0, 3]
  expect tab.is_visible("Your record wasn't saved, since the browser refused.")
  tab.click("Logbook")
  delete_row(tab, 1)
  expect rows(tab).size == 1 and warnings(tab) == []
  if each(true, false) { delete_row(tab, 1) } else { delete_all(tab) }
  expect rows(tab).size == 1 and warnings(tab)[0].contains("wasn't deleted")

  tab.set_storage_full(false)
  delete_row(tab, 1)
  expect rows(tab) == [] and warnings(tab) == [] and tab.count(css(".toast")) == 0
  tab.reload()
  expect records_shown(tab) == [0, 0, 3]
}
