import json
import test_tabs { BrowserTab, css, open_tab, wait }
import ./board { Gate }
import ./entry { Entry }
import ./player { all_day, new_player, with_slips }
import ./report { play_mixed_week }
import ./saved_day { SavedDay }
import ./saved_week { SavedWeek, entry_of }
import ./settings { Pace }

with test_tabs

const no_weeks = "There are no weeks yet. Finish a day, and its week will be here."

// Each listed week, without its date.
pub fn rows(tab: BrowserTab) -> List<Text> {
  List.filled_by(tab.count(css(".weeks .open")), at => {
    tab.texts(css(".weeks tbody tr:nth-child({at + 1}) > :nth-child(n+2):nth-child(-n+5)"))
      .join(", ")
  })
}

pub fn totals(tab: BrowserTab) -> List<Text> { tab.texts(css(".stub dd")) }

fn diagnosis(tab: BrowserTab) -> Text { tab.texts(css(".diagnosis strong")).join("") }

// The chart's marks from left to right, each as its pace and the number that it's level with.
pub fn chart(tab: BrowserTab) -> List<Text> {
  var marks = List<Text>(), last_x = 0.0
  for at in 0..tab.count(css(".point")) {
    point = ".plot > svg:nth-of-type({at + 1})"
    x = (tab.attribute(css(point), "x") else "").replace("%", "").to_float() else never
    expect last_x < x < 100.0
    last_x = x
    level = tab.texts(css(".scale text[y='{tab.attribute(css(point), "y") else ""}']")).join("")
    pace = ["stroll", "brisk", "sprint"].first_where(name => tab.count(css("{point} .{name}")) == 1)
    marks.push("{pace else "no pace"} {level}")
  }

  marks
}

pub fn store_week(tab: BrowserTab, id: Str, entry: Entry) {
  tab.store_file("weeks/{id}", json.encode(SavedWeek(entry)))
}

pub fn open_row(tab: BrowserTab, number: Int) {
  tab.click(css(".weeks tr:nth-child({number}) .open"))
}

// All that a report shows or copies, day by day, with its drawings.
pub fn whole_report(tab: BrowserTab) -> List<Text> {
  var parts = List<Text>()
  for day in tab.texts(css("[role=tab]")) {
    tab.click(day)
    parts.push(tab.screen())
    for at in 0..tab.count(css(".route")) {
      path = css(".routes > :nth-child({13 + at}) path")
      parts.push("{tab.attribute(path, "d") else never} {tab.attribute(path, "stroke") else never}")
    }
  }

  tab.click("Copy my result")
  parts + [tab.copied() else never]
}

test "an unfinished day isn't saved" {
  var player = new_player()
  player.begin_day()
  for _ in 0..each(2, 4) {
    _ = player.answer(:right)
    player.wait_for_next()
  }

  player.end_week()
  player.tab.click("Logbook")
  expect player.tab.is_visible(no_weeks) and player.tab.count(css(".panel h2")) == 0
}

test "a week outlasts a reload, with its whole report" {
  tab = play_mixed_week().tab
  before = whole_report(tab)
  tab.reload()
  tab.click("Logbook")
  expect rows(tab) == ["Sprint, 5 days, 3 flights, 21 of 29"]
  open_row(tab, 1)
  expect whole_report(tab) == before
  expect tab.texts(css(".days p"))[..3]
    == ["3 flights, kept", "3 of 4 flights kept", "5 flights, lost"]
}

// The mixed week at Sprint, and then a Monday of 4 at Brisk that's left at its last answer.
fn two_weeks() -> BrowserTab {
  play_mixed_week().tab.close()
  var player = new_player(size: 4, pace: "Brisk")
  player.begin_day()
  for _ in 0..5 {
    _ = player.answer(:right)
    player.wait_for_next()
  }

  city = player.await_question()
  player.tab.click("Gate {player.gate_of(city)}")
  player.tab.reload()
  expect player.tab.browser_messages() == ["Leave site?"]
  player.tab.click("Logbook")
  player.tab
}

test "a day is saved at its last answer, and the newest week comes first" {
  tab = two_weeks()
  (brisk, sprint) =
    ("Brisk, 1 day, at least 4 flights, 6 of 6", "Sprint, 5 days, 3 flights, 21 of 29")
  expect rows(tab) == [brisk, sprint] and totals(tab) == ["2", "27 of 35"]
  expect chart(tab) == ["sprint 3", "brisk 4"]
  expect tab.texts(css(".legend li")) == ["Brisk", "Sprint"]
  tab.click("Sprint")
  expect rows(tab) == [sprint] and totals(tab) == ["1", "21 of 29"]
  expect chart(tab) == ["sprint 3"]
  tab.click("Stroll")
  expect rows(tab) == [] and tab.is_visible("There are no weeks at Stroll.")
  expect totals(tab) == [] and tab.count(css(".panel h2")) == 0
  tab.click("All paces")
  expect rows(tab) == [brisk, sprint]
}

test "an old report keeps its own pace, has no stamp, and changes nothing" {
  tab = two_weeks()
  (listed, records) = (rows(tab), tab.stored(:local, "records"))
  tab.click("Sprint")
  open_row(tab, 1)
  expect tab.texts(css(".stub dd")) == ["21 of 29", "5", "Sprint"] and tab.count(css(".stamp")) == 0
  tab.click("Logbook")
  expect rows(tab) == listed and tab.stored(:local, "records") == records
}

test "opening an old report leaves the last one and its stamp as they were" {
  var player = new_player(size: 2)
  player.play_day(all_day(:right, 2))
  player.end_week()
  tab = player.tab
  tab.click("Play another week")
  tab.click("3")
  tab.click("Start the week")
  player.play_day(all_day(:right, 3))
  player.end_week()
  tab.click("Logbook")
  for number in [1, 2] {
    open_row(tab, number)
    expect tab.count(css(".party .figure")) == 4 - number and tab.count(css(".stamp")) == 0
    tab.click("Logbook")
  }

  tab.click("Play a week")
  tab.click("Back to your last report")
  expect tab.texts(css(".stamp")) == ["New record, up from 2"]
  expect tab.texts(css(".stub dd")) == ["5 of 5", "1", "Sprint"]
}

test "two tabs keep both their weeks, by when each began and not when it was saved" {
  var first = new_player(size: 2)
  wait(2h)
  var second = new_player(size: 3)
  second.play_day(with_slips(2, 3))
  first.play_day(all_day(:right, 2))
  first.end_week()
  first.tab.click("Logbook")
  expect rows(first.tab)
    == ["Sprint, 1 day, no group, 3 of 5", "Sprint, 1 day, at least 2 flights, 4 of 4"]
  expect first.tab.texts(css(".open")) == ["Mar 1, 2027, 11:00 AM", "Mar 1, 2027, 9:00 AM"]
}

test "the findings on one week are those of its report" {
  tab = play_mixed_week().tab
  reported = tab.texts(css(".diagnosis, .kinds li"))
  tab.click("Logbook")
  expect tab.texts(css(".diagnosis, .kinds li")) == reported

  // Each note reads like "3 wrong of 12".
  notes = tab.texts(css(".causes .note"))
    .map(note => note.words().list().filter_map(word => word.to_int()))
  expect notes.sum(numbers => numbers[0]) == 8 and notes.sum(numbers => numbers[1]) == 29
}

// Three weeks, each of which is a Monday of 5 with two outdated gates.
fn three_short_weeks() -> BrowserTab {
  for week in 1..=3 {
    var player = new_player(size: 5)
    player.play_day(with_slips(2, 5))
    player.end_week()
    expect diagnosis(player.tab) == "Too few slips to tell."
    player.tab.close()
  }

  tab = open_tab("/")
  tab.click("Logbook")
  tab
}

test "weeks that each have too few slips can show a habit together" {
  tab = three_short_weeks()
  expect diagnosis(tab) == "Yes, they do." and totals(tab) == ["3", "15 of 21"]
  expect tab.texts(css(".culprit h3")) == ["Outdated gates 6"]
  expect chart(tab) == ["sprint 0", "sprint 0", "sprint 0"]
}

test "every finding follows the chosen pace, and none suggests a pace or a group" {
  tab = open_tab("/")
  store_week(tab, "a", entry_of([0], pace: :brisk))
  store_week(tab, "b", entry_of([5], pace: :sprint))
  tab.click("Logbook")
  expect diagnosis(tab) == "Yes, they do."
  tab.click("Brisk")
  expect tab.texts(css(".diagnosis"))
    == ["Nothing tripped you. Every traveler got to the right gate."]
  expect tab.texts(css(".causes .count")).all(percent => percent == "0%")
  tab.click("Sprint")
  expect Set.of(tab.texts(css(".causes .count"))) == Set.of(["100%"])
}

// A Monday of 8 in which each asker has just moved to the gate that the one before left, so that
// one of the four empty gates is outdated. Nobody ever has B6.
fn monday_of_eight(outdated: Int, invented: Int) -> SavedWeek {
  var day = SavedDay { gates: [0, 1, 2, 3, 4, 5, 6, 7], cues: [], choices: [] }
  for turn in 0..10 {
    (left, right) = (Gate(turn % 9), Gate((turn + 8) % 9))
    day.cues += [:announce(:move(turn % 8, right)), :ask(turn % 8)]
    day.choices.push(
      if turn < outdated { left } else if turn < outdated + invented { 11 } else { right }
    )
  }

  SavedWeek { ..SavedWeek(entry_of([0], size: 8)), days: [day] }
}

test "the logbook and a report say when guessing among the empty gates could explain old answers" {
  sentence = "Outdated gates came up often, but guessing among the empty gates could explain that."
  (outdated, invented, answer, is_said) = each(
    (4, 5, "No clear sign of it.", true),
    (3, 6, "No, you lose the gate altogether.", true),
    (2, 7, "No, you lose the gate altogether.", false),
    (5, 4, "Yes, they do.", false),
    (2, 0, "Too few slips to tell.", false),
  )
  tab = open_tab("/")
  tab.store_file("weeks/a", json.encode(monday_of_eight(outdated, invented)))
  tab.click("Logbook")
  if each(false, true) { open_row(tab, 1) }
  expect diagnosis(tab) == answer and tab.is_visible(sentence) == is_said
  if outdated == 4 {
    expect tab.texts(css(".verdict-outdated .bar")) == ["You 4", "Luck 0.8"]
  }
}

// This is how the first version of the logbook saved a week. No seed would draw this day. Bern,
// Nice and Rome start at A1, A5 and B1, and the third question is answered wrongly.
pub const first_format = `{"began":"2027-01-09T18:30:00Z","pace":"stroll",`
  + `"days":[{"gates":[0,4,6],"cues":[`
  + `{"announce":{"move":[0,9]}},{"announce":{"takeover":[1,0]}},{"ask":1},`
  + `{"announce":{"move":[1,2]}},{"ask":0},`
  + `{"announce":{"swap":[0,2]}},{"announce":{"move":[0,11]}},{"ask":2},{"ask":1},{"ask":2}],`
  + `"choices":[0,9,6,2,9]}],`
  + `"groups":[[{"person":"ada","city":"Bern"},{"person":"fen","city":"Nice"},`
  + `{"person":"bo","city":"Rome"}]],`
  + `"party":["ada","fen","bo","chidi","dev","eli","gus","hana"]}`

test "a saved week shows what was announced and answered, however days are drawn now" {
  tab = open_tab("/")
  tab.store_file("weeks/first", first_format)
  tab.click("Logbook")
  expect tab.texts(css(".causes li"))
    == ["New gate 0% 0 wrong of 2", "Swap 50% 1 wrong of 2", "Takeover 0% 0 wrong of 1"]
  tab.click("Jan 9, 2027, 6:30 PM")
  expect tab.texts(css("tbody tr")) == [
    "Q1 Nice A5 → A1 A1 Right", "Q2 Bern A1 → B4 B4 Right", "Q3 Rome B1 → B4 B1 Outdated gate",
    "Q4 Nice A5 → A1 → A3 A3 Right", "Q5 Rome B1 → B4 B4 Right",
  ]
}

test "a kind of announcement that no question followed has no percent" {
  tab = open_tab("/")
  tab.store_file("weeks/first", first_format.replace(`"takeover":[1,0]`, `"move":[1,0]`))
  tab.click("Logbook")
  expect tab.texts(css(".causes li"))[2] == "Takeover No questions yet"
}

pub fn delete_row(tab: BrowserTab, number: Int, answer: Str = "Delete") {
  tab.click(css(".weeks tr:nth-child({number}) .delete"))
  tab.click(css("dialog button", text: answer))
}

pub fn delete_all(tab: BrowserTab, answer: Str = "Delete all") {
  tab.click("Delete all weeks")
  tab.click(answer)
}

test "a week is deleted only after confirming, and then leaves the findings for good" {
  tab = three_short_weeks()
  delete_row(tab, 1, answer: "Cancel")
  delete_all(tab, answer: "Cancel")
  expect rows(tab).size == 3 and diagnosis(tab) == "Yes, they do."
  for _ in 0..2 { delete_row(tab, 1) }
  expect diagnosis(tab) == "Too few slips to tell."
  tab.reload()
  tab.click("Logbook")
  expect diagnosis(tab) == "Too few slips to tell." and totals(tab) == ["1", "5 of 7"]
}

test "the week that was chosen is deleted, even if another tab moves its row meanwhile" {
  tab = open_tab("/")
  for size in 2..=4 {
    store_week(tab, "{size}", entry_of([0], size: size, began_ms: u32(size)))
  }

  tab.click("Logbook")
  tab.click(css(".weeks tr:nth-child(2) .delete"))
  store_week(tab, "5", entry_of([0], size: 5, began_ms: 5))
  tab.click(css("dialog button", text: "Delete"))
  expect chart(tab) == ["brisk 2", "brisk 4", "brisk 5"]
}

test "deleting all weeks covers every pace, whichever is chosen" {
  tab = open_tab("/")
  store_week(tab, "a", entry_of([0], pace: :brisk))
  store_week(tab, "b", entry_of([0], pace: :sprint))
  tab.click("Logbook")
  tab.click(each("Brisk", "Stroll"))
  delete_all(tab)
  tab.reload()
  tab.click("Logbook")
  expect tab.is_visible(no_weeks) and not tab.is_visible("Delete all weeks")
}

test "a deleted week comes back whole if another tab plays on, and records and settings stay" {
  var first = new_player(pace: "Brisk"), second = new_player(pace: "Brisk")
  first.play_day(all_day(:right, 3))
  second.play_day(all_day(:right, 3))
  first.end_week()
  tab = first.tab
  tab.click("Logbook")
  expect rows(tab) == List.filled(2, "Brisk, 1 day, at least 3 flights, 5 of 5")

  settings = tab.stored(:local, "settings")
  delete_all(tab)
  expect tab.is_visible(no_weeks) and tab.stored(:local, "settings") == settings
  tab.click("Play a week")
  expect tab.texts(css(".record")) == ["Your record at this pace: 3 flights"]

  // Looking at the deleted week's report again doesn't bring it back.
  tab.click("Back to your last report")
  tab.click("Logbook")
  second.leave_evening()
  expect tab.is_visible(no_weeks)
  second.play_day(all_day(:right, 4))
  expect rows(tab) == ["Brisk, 2 days, at least 4 flights, 11 of 11"]
}

// Presses Tab until the target has the focus, and then Enter.
pub fn use_by_keyboard(tab: BrowserTab, target: Str) {
  for _ in 0..30 {
    if not tab.is_focused(target) { tab.press("tab") }
  }

  expect tab.is_focused(target)
  tab.press("enter")
}

test "the logbook works by keyboard, and keeps the focus when a row goes" {
  tab = open_tab("/")
  for size in 2..=3 {
    store_week(tab, "{size}", entry_of([0], size: size, began_ms: u32(size)))
  }

  use_by_keyboard(tab, "Logbook")
  use_by_keyboard(tab, css(".weeks tr:nth-child(2) .open"))
  expect tab.is_focused(css("h1", text: "You can keep at least 2 flights current"))
  use_by_keyboard(tab, "Logbook")
  use_by_keyboard(tab, "Brisk")
  for heading in ["#weeks", "#logbook"] {
    use_by_keyboard(tab, css(".weeks tr:nth-child(1) .delete"))
    use_by_keyboard(tab, css("dialog button", text: "Delete"))
    expect tab.is_focused(css(heading))
  }

  expect tab.is_visible("There are no weeks at Brisk.")
}

pub fn warnings(tab: BrowserTab) -> List<Text> { tab.texts(css("main .alert")) }

const one_unread: List<Text> = ["1 week couldn't be read, and is left out."]

test "a damaged week is left out and counted, until all weeks are deleted" {
  damaged = each(
    first_format.replace("[0,4,6]", "[0,4,4]"),
    first_format.replace("[0,4,6]", "[0,4,12]"),
    first_format.replace("stroll", "crawl"),
    first_format.first_bytes(100),
  )
  var player = new_player()
  tab = player.tab
  store_week(tab, "a", entry_of([0], began_ms: 1))
  store_week(tab, "b", entry_of([1], began_ms: 2))
  tab.store_file("weeks/c", damaged)
  player.end_week()
  tab.click("Logbook")
  expect warnings(tab) == one_unread and totals(tab) == ["2", "9 of 10"]
  expect rows(tab).size == 2 and chart(tab) == ["brisk 3", "brisk 2"]

  tab.click("Play a week")
  tab.click("Start the week")
  player.play_day(all_day(:right, 3))
  tab.reload()
  tab.click("Logbook")
  expect warnings(tab) == one_unread and totals(tab) == ["3", "14 of 15"]
  for _ in 0..3 { delete_row(tab, 1) }
  expect warnings(tab) == one_unread and tab.stored_file("weeks/c")?.text() == damaged

  delete_all(tab)
  expect warnings(tab) == [] and tab.is_visible(no_weeks) and tab.stored_file("weeks/c") is none
}

test "weeks that can't be read are counted together, at any pace" {
  tab = open_tab("/")
  tab.store_file("weeks/a", [u8(0xff), 0])
  tab.store_file("weeks/b", first_format.replace("[0,9,6,2,9]", "[0,9]"))
  tab.click("Logbook")
  tab.click("Sprint")
  expect warnings(tab) == ["2 weeks couldn't be read, and are left out."]
}

test "a week that the browser won't save can be played to its report, which says so" {
  var player = new_player(size: 2)
  tab = player.tab
  tab.set_storage_full(true)
  for size in 2..=6 {
    player.play_day(all_day(:right, size))
    player.leave_evening()
  }

  expect totals(tab) == ["30 of 30", "5", "Sprint"]
  expect warnings(tab) == [
    "This week wasn't saved, since the browser refused. It may be lost when you leave the page.",
  ]
  tab.click("Logbook")
  expect warnings(tab)[0].contains("wasn't saved")
  tab.reload()
  tab.click("Logbook")
  expect tab.is_visible(no_weeks) and warnings(tab) == []
}

test "only the week that was refused says so, until a later save takes it along" {
  var player = new_player(size: 2)
  tab = player.tab
  for is_full in [false, true, false] {
    tab.set_storage_full(is_full)
    player.play_day(all_day(:right, 2))
    player.end_week()
    expect warnings(tab).size == Int(is_full)
    tab.click("Logbook")
    open_row(tab, if is_full { 2 } else { 1 })
    expect warnings(tab) == []
    tab.click("Play another week")
    tab.click("Start the week")
  }

  tab.reload()
  tab.click("Logbook")
  expect totals(tab) == ["3", "12 of 12"]
}

test "a week that a reload overtook is saved afterward, and only once" {
  tab = open_tab("/")
  tab.store(:session, "unwritten weeks", `{"first":` + "{first_format}}", is_heard: false)
  tab.reload()
  other = open_tab("/")
  other.click("Logbook")
  expect rows(other) == ["Stroll, 1 day, at least 2 flights, 4 of 5"]
  delete_row(other, 1)
  tab.reload()
  expect other.is_visible(no_weeks)
}

test "nothing spills out of a long logbook, at any width" {
  set_time_limit(120s)
  tab = open_tab("/")
  for at in 0..30 {
    store_week(tab, "{at}", entry_of([1, 0, 1, 0, 4], size: 8, pace: Pace.all[at % 3], seed: at))
  }

  store_week(tab, "unfinished", entry_of([0, 0, 0, 0], size: 8, pace: :stroll, began_ms: 1))
  tab.store_file("weeks/damaged", "?")
  tab.click("Logbook")
  var misfits = List<Int>()
  for width in 320..=1280 by 32 {
    tab.resize(width, 800)
    parts = "html, .logbook section, .segmented, .stub, .kinds li, .causes li, .weeks, .weeks > *"
    if tab.overflows_horizontally(css(parts)) { misfits.push(width) }
  }

  expect misfits == []
}

test "a list of several pages reaches its oldest week, and the findings count every page" {
  tab = open_tab("/")
  for at in 0..26 {
    store_week(tab, "{at}", entry_of([0], size: if at == 0 { 2 } else { 3 }, began_ms: u32(at)))
  }

  tab.click("Logbook")
  expect rows(tab).size == 25 and totals(tab) == ["26", "129 of 129"] and chart(tab).size == 26
  tab.click("Next page")
  expect rows(tab) == ["Brisk, 1 day, at least 2 flights, 4 of 4"]
  delete_row(tab, 1)
  expect rows(tab).size == 25 and totals(tab) == ["25", "125 of 125"]
}

test "a week is listed whatever the device's clock said when it began" {
  tab = open_tab("/")
  began = each("0000-01-01T00:00:00Z", "1969-12-31T23:59:59Z", "9999-12-31T23:59:59Z")
  tab.store_file("weeks/first", first_format.replace("2027-01-09T18:30:00Z", began))
  tab.click("Logbook")
  expect rows(tab) == ["Stroll, 1 day, at least 2 flights, 4 of 5"] and chart(tab) == ["stroll 2"]
}
