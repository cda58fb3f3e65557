// Several tabs that have the same week.
import json
import test_tabs { BrowserTab, css, open_tab, wait }
import ./logbook { delete_row, rows, store_week, totals, warnings }
import ./player { Player, all_day, new_player, with_slips }
import ./saved_week { entry_of }
import ./week_list { after_monday, carry_on }

with test_tabs

const overtaken = "Carried on elsewhere"

// Opens another tab, and carries on the newest week there.
fn join_in() -> Player {
  tab = open_tab("/")
  carry_on(tab)
  Player { tab }
}

fn saved_rows() -> List<Text> {
  tab = open_tab("/")
  tab.click("Logbook")
  rows(tab)
}

test "of two tabs that play the same day, the first to finish keeps it, and the other stops" {
  var first = new_player()
  first.play_day(all_day(:right, 3))
  first.leave_evening()
  var second = join_in()
  if each(true, false) { second = replace(edit first, second) }

  // The slower one is left at Tuesday's last question.
  second.begin_day()
  for _ in 0..5 {
    _ = second.answer(:previous)
    second.wait_for_next()
  }

  _ = second.await_question()
  expect not second.tab.is_visible(overtaken)
  first.play_day(all_day(:right, 4))
  expect second.tab.is_visible(overtaken) and not first.tab.is_visible(overtaken)
  for key in ["a", "1"] { second.tab.press(key) }
  expect second.sentence().contains("Which gate")

  second.tab.press(each("enter", "escape"))
  expect rows(second.tab) == ["Sprint, 2 days, at least 4 flights, 11 of 11"]
  second.tab.click(css(".carry-on"))
  second.play_day(with_slips(2, 5))
  expect first.tab.is_visible(overtaken)
  expect saved_rows() == ["Sprint, 3 days, 4 flights, 16 of 18"]
}

test "a tab that was left on Tuesday can't add to a week that another has finished" {
  first = after_monday(2)
  carry_on(first.tab)
  first.tab.click("Pause")
  var second = join_in()
  for size in 3..=6 {
    second.play_day(all_day(:right, size))
    second.leave_evening()
  }

  expect not first.tab.is_visible("Resume")
  first.tab.click("Logbook")
  expect rows(first.tab) == ["Sprint, 5 days, at least 6 flights, 30 of 30"]
}

test "a report says when another tab has carried its week on" {
  tab = after_monday(2).tab
  var second = join_in()
  expect warnings(tab) == []
  second.play_day(all_day(:right, 3))
  expect warnings(tab)
    == ["Another tab has carried this week on. The logbook has it as it now stands."]
}

test "a week that's deleted while it's carried on comes back whole with its next day" {
  tab = after_monday(2).tab
  var second = join_in()
  tab.click("Logbook")
  began = tab.texts(css(".open"))
  delete_row(tab, 1)
  expect rows(tab) == []
  second.play_day(all_day(:right, 3))
  expect rows(tab) == ["Sprint, 2 days, at least 3 flights, 9 of 9"]
  expect tab.texts(css(".open")) == began
}

test "a save that a reload overtook only goes through if it keeps the days that are saved by then" {
  (slips, row) = each(
    (List.filled(1, 0), "Brisk, 2 days, at least 4 flights, 11 of 11"),
    (List.filled(2, 0) + [0], "Brisk, 3 days, at least 5 flights, 18 of 18"),
    (List.filled(1, 0) + [2, 0], "Brisk, 2 days, at least 4 flights, 11 of 11"),
  )
  tab = open_tab("/")
  store_week(tab, "a", entry_of([0, 0]))
  pending = `{"a":` + "{json.encode(SavedWeek(entry_of(slips)))}}"
  tab.store(:session, "unwritten weeks", pending, is_heard: false)
  tab.reload()
  expect saved_rows() == [row]
}

test "a day that the browser refused is given up once another tab has saved its own" {
  var first = new_player()
  tab = first.tab
  first.play_day(all_day(:right, 3))
  first.leave_evening()
  tab.set_storage_full(true)
  first.play_day(with_slips(2, 4))
  tab.set_storage_full(false)
  var second = join_in()
  expect second.heading() == "Tuesday's departures"
  second.play_day(all_day(:right, 4))
  expect tab.is_visible(overtaken)

  // This save takes along whatever was refused before.
  for label in ["Logbook", "Play a week", "2", "Start the week"] { tab.click(label) }
  first.play_day(all_day(:right, 2))
  expect saved_rows()
    == ["Sprint, 1 day, at least 2 flights, 4 of 4", "Sprint, 2 days, at least 4 flights, 11 of 11"]
}

// A saved Monday of 2 at Brisk, and then one at Sprint that a full disk refuses. It ends in the
// logbook, with the disk still full.
fn after_refused_monday() -> Player {
  var player = after_monday(2, pace: "Brisk")
  tab = player.tab
  for label in ["Play another week", "Sprint"] { tab.click(label) }
  tab.set_storage_full(true)
  tab.click("Start the week")
  player.play_day(all_day(:right, 2))
  player.end_week()
  tab.click("Logbook")
  player
}

test "a week is deleted at once on a full disk, even after a day was refused" {
  var player = after_refused_monday()
  tab = player.tab
  delete_row(tab, 2)
  other = open_tab("/")
  other.click("Logbook")
  expect rows(other) == [] and rows(tab) == ["Sprint, 1 day, at least 2 flights, 4 of 4"]

  tab.set_storage_full(false)
  tab.click(css(".carry-on"))
  player.play_day(all_day(:right, 3))
  player.end_week()
  tab.click("Logbook")
  expect rows(tab) == ["Sprint, 2 days, at least 3 flights, 9 of 9"] and rows(other) == rows(tab)
  for label in ["Play a week", "Brisk"] { other.click(label) }
  expect other.texts(css(".record")) == ["Your record at this pace: 2 flights"]
}

test "all weeks are deleted at once on a full disk, and a refused one goes with them" {
  tab = after_refused_monday().tab
  logbook.delete_all(tab)
  expect rows(tab) == [] and warnings(tab) == [] and saved_rows() == []
  tab.set_storage_full(false)
  tab.reload()
  expect saved_rows() == []
}
