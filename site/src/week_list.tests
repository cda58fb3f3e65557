import json
import test_tabs { BrowserTab, css, open_blank_tab, wait }
import ./logbook {
  chart, first_format, open_row, rows, store_week, totals, use_by_keyboard, whole_report,
}
import ./player { Player, all_day, new_player, with_slips }
import ./saved_week { SavedWeek, entry_of }

with test_tabs

// From the first screen or a report, carries on the newest week.
pub fn carry_on(tab: BrowserTab) {
  tab.click("Logbook")
  tab.click(css(".weeks tr:nth-child(1) button", text: "Carry on"))
}

// Plays a Monday with so many wrong answers, and ends the week.
pub fn after_monday(size: Int, wrong: Int = 0, pace: Str = "Sprint") -> Player {
  var player = new_player(size: size, pace: pace)
  player.play_day(with_slips(wrong, size))
  player.end_week()
  player
}

fn departures(player: Player) -> (Text, Int) {
  (player.heading(), player.tab.count(css(".departures li")))
}

test "a week that was left in the middle of Wednesday is carried on to its end" {
  var player = new_player()
  tab = player.tab
  for (wrong, size) in [(0, 3), (1, 4)] {
    player.play_day(with_slips(wrong, size))
    player.leave_evening()
  }

  player.begin_day()
  for _ in 0..2 {
    _ = player.answer(:previous)
    player.wait_for_next()
  }

  tab.reload()
  wait(1h)
  tab.click("Logbook")
  expect rows(tab) == ["Sprint, 2 days, at least 3 flights, 10 of 11"]
  began = tab.texts(css(".open"))
  tab.click("Carry on the week of {began[0]}")
  expect departures(player) == ("Wednesday's departures", 5)
  expect tab.texts(css(".calendar .kept")) == ["Mon", "Tue"]

  player.begin_day()
  _ = player.await_question()
  expect player.heading() == "Question 1 of 7"
  for pick in with_slips(3, 5) {
    _ = player.answer(pick)
    player.wait_for_next()
  }

  for (wrong, size) in [(3, 4), (1, 3)] {
    player.leave_evening()
    player.play_day(with_slips(wrong, size))
  }

  tab.click("See your report")
  expect tab.texts(css("h1")) == ["You can keep 3 flights current"]
  expect totals(tab) == ["21 of 29", "5", "Sprint"]
  tab.reload()
  tab.click("Logbook")
  expect rows(tab) == ["Sprint, 5 days, 3 flights, 21 of 29"] and tab.texts(css(".open")) == began
  expect tab.count(css("button", text: "Carry on")) == 0
}

test "a week is carried on at its own pace, and leaves the settings alone" {
  var player = after_monday(4, pace: "Brisk")
  tab = player.tab
  for label in ["Play another week", "8", "Stroll"] { tab.click(label) }
  carry_on(tab)
  expect departures(player) == ("Tuesday's departures", 5)
  player.begin_day()
  wait(3400ms)
  expect player.heading().starts_with("Change 1 ")
  wait(200ms)
  expect player.heading().starts_with("Change 2 ")

  player.end_week()
  carry_on(tab)
  player.play_day(all_day(:right, 5))
  player.end_week()
  expect tab.texts(css("h1")) == ["You can keep at least 5 flights current"]
  expect totals(tab) == ["13 of 13", "2", "Brisk"]
  expect tab.texts(css(".stamp")) == ["New record, up from 4"]
  tab.click("Play another week")
  expect tab.texts(css("[aria-pressed=true]")) == ["8", "Stroll"] and tab.count(css(".record")) == 0
  tab.click("Brisk")
  expect tab.texts(css(".record")) == ["Your record at this pace: 5 flights"]
}

test "the group follows from the last finished day, which the calendar marks" {
  (size, wrong, next, mark) = each((5, 2, 4, "lost"), (2, 2, 2, "lost"), (8, 0, 8, "kept"))
  player = after_monday(size, wrong: wrong)
  carry_on(player.tab)
  expect departures(player) == ("Tuesday's departures", next)
  expect player.tab.texts(css(".calendar .{mark}")) == ["Mon"]
  expect player.tab.count(css(".calendar .kept, .calendar .lost")) == 1
}

test "a day that's carried on is drawn afresh each time, and counts for nothing until it's finished" {
  var player = after_monday(3)
  tab = player.tab
  carry_on(tab)
  player.begin_day()
  _ = player.answer(:right)
  player.end_week()
  expect totals(tab) == ["5 of 5", "1", "Sprint"]
  expect tab.texts(css(".stamp")) == ["Your record is 3"]
  tab.click("Logbook")
  expect rows(tab) == ["Sprint, 1 day, at least 3 flights, 5 of 5"]
  tab.click("Play a week")

  var openings = Set<List<Text>>()
  for _ in 0..10 {
    carry_on(tab)
    expect departures(player) == ("Tuesday's departures", 4)
    player.read_departures()
    openings.add(player.gates.values().map(gates => gates[0]))
    player.end_week()
  }

  expect openings.size == 10
  carry_on(tab)
  tab.reload()
  expect tab.browser_messages() == ["Leave site?"]
}

fn play_by_keyboard(edit player: Player, size: Int) {
  player.read_departures()
  wait(1100ms)
  player.tab.press("enter")
  for _ in 0..size + 2 {
    city = player.await_question()
    for key in player.gate_of(city).lower_ascii().chars { player.tab.press("{key}") }
    player.wait_for_next()
  }
}

test "a week is carried on by keyboard, and keeps its place in the list" {
  after_monday(3).tab.close()
  wait(1h)
  var player = after_monday(2, pace: "Brisk")
  tab = player.tab
  use_by_keyboard(tab, "Logbook")
  use_by_keyboard(tab, css(".weeks tr:nth-child(2) .carry-on"))
  play_by_keyboard(edit player, 4)
  tab.press("p")
  use_by_keyboard(tab, "End the week")
  use_by_keyboard(tab, "Logbook")
  expect rows(tab)
    == ["Brisk, 1 day, at least 2 flights, 4 of 4", "Sprint, 2 days, at least 4 flights, 11 of 11"]
  expect chart(tab) == ["sprint 4", "brisk 2"] and totals(tab) == ["2", "15 of 15"]
}

test "a week is carried on by a tap on a small phone" {
  set_time_limit(120s)
  tab = open_blank_tab()
  tab.add_touch_screen()
  tab.resize(320, 568)
  tab.visit("/")
  store_week(tab, "a", entry_of([0, 2, 0, 0]))
  tab.tap("Logbook")
  button = tab.bounding_box(css(".carry-on"))
  expect button.height >= 32.0 and button.x + button.width <= 320.0
  tab.tap(css(".carry-on"))
  expect departures(Player { tab }) == ("Friday's departures", 5)
  expect tab.bounding_box(css(".calendar")).y >= 0.0
}

test "a week that an earlier version saved is carried on, and keeps all that it had" {
  var player = new_player()
  tab = player.tab
  player.end_week()
  tab.store_file("weeks/first", first_format)
  carry_on(tab)
  player.play_day(all_day(:right, 4))
  player.end_week()
  expect totals(tab) == ["10 of 11", "2", "Stroll"]
  tab.click("Tue")
  expect tab.texts(css(".follow button")) == player.gates.keys()

  saved = json.decode<SavedWeek>(tab.stored_file("weeks/first")?.text() else never)
  expect SavedWeek { ..saved, days: saved.days[..1], groups: saved.groups[..1] }
    == json.decode<SavedWeek>(first_format)

  // The saved Monday set the record, and only the week's own report has a stamp.
  expect tab.texts(css(".stamp")) == ["New record, up from 2"]
  reported = whole_report(tab).map(part => part.replace("New record, up from 2\n", ""))
  tab.reload()
  tab.click("Logbook")
  tab.click("Jan 9, 2027, 6:30 PM")
  expect whole_report(tab)[1..] == reported[1..]
}

test "a week that's started after one was carried on is a new one, with the settings" {
  var player = after_monday(3)
  tab = player.tab
  carry_on(tab)
  player.end_week()
  for label in ["Play another week", "2", "Brisk", "Start the week"] { tab.click(label) }
  player.play_day(all_day(:right, 2))
  player.end_week()
  tab.click("Logbook")
  expect rows(tab)
    == ["Brisk, 1 day, at least 2 flights, 4 of 4", "Sprint, 1 day, at least 3 flights, 5 of 5"]
}
