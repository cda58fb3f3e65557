import test_tabs { css, open_tab, role, wait }
import ./player { Player, all_day, new_player }

with test_tabs

test "the first screen shows Monday's group, and remembers the player's choices" {
  tab = open_tab("/")
  expect tab.is_visible(role(:heading, "Now Boarding Somewhere Else"))
  expect tab.count(css(".lineup li")) == 3
  tab.click("6")
  tab.click("Sprint")
  tab.reload()
  expect tab.count(css(".lineup li")) == 6
  expect tab.texts(css("[aria-pressed=true]")) == ["6", "Sprint"]
  tab.click("Start the week")
  expect tab.count(css(".departures li")) == 6
}

test "the opening board can't be dismissed by a double click, and then waits for the player" {
  tab = open_tab("/")
  tab.click("Start the week")
  expect tab.is_disabled("Got them")
  wait(1m)
  expect tab.is_focused("Got them")
  tab.press("enter")
  expect tab.count(css(".departures li")) == 0
}

test "each announcement shows for as long as the pace says" {
  (pace, label, time) = each(("Stroll", "5s", 5s), ("Brisk", "3.5s", 3500ms), ("Sprint", "2s", 2s))
  tab = open_tab("/")
  tab.click(pace)
  expect tab.is_visible("Pace: {label} for each change")
  tab.click("Start the week")
  tab.click("Sound")
  wait(2s)
  tab.click("Got them")
  wait(time - 100ms)
  expect tab.has_text(css(".sign h2"), "Change 1 ")
  wait(200ms)
  expect tab.has_text(css(".sign h2"), "Change 2 ")
}

fn expect_sign_to_fit(player: Player, height: Int) {
  tab = player.tab
  expect not tab.overflows_horizontally(css("html"))
    and not tab.overflows_horizontally(css(".sign"))
  parts = tab.bounding_boxes(css(".sign > :not(.time-left)"))
  for at in 1..parts.size { expect not parts[at].overlaps(parts[at - 1]) }
  expect tab.bounding_box(css("main")).height <= F64(height)
}

test "the largest group fits each screen without scrolling" {
  set_time_limit(120s)
  (width, height) = each((360, 640), (740, 360), (768, 1024), (1280, 640))
  var player = new_player(size: 8)
  player.tab.resize(width, height)
  wait(1s)
  expect_sign_to_fit(player, height)
  player.begin_day()
  while player.heading().starts_with("Change") {
    expect_sign_to_fit(player, height)
    player.hear_change()
  }

  expect_sign_to_fit(player, height)
  _ = player.answer(:made_up)
  expect_sign_to_fit(player, height)
}

test "a day can be begun in a window that's wide and short" {
  var player = new_player(size: 8)
  player.tab.resize(1920, 540)
  expect_sign_to_fit(player, 540)
  player.begin_day()
  expect player.heading().starts_with("Change 1 ")
}

test "the first screen and the report fit a phone" {
  set_time_limit(120s)
  var player = new_player()
  player.tab.resize(360, 640)
  player.play_day([:right, :previous, :someone_elses, :made_up, :right])
  expect_sign_to_fit(player, 640)
  player.end_week()
  expect not player.tab.overflows_horizontally(css("html"))
  player.tab.click("Play another week")
  player.tab.click("8")
  expect not player.tab.overflows_horizontally(css("html"))
}

fn largest_report() -> Player {
  var player = new_player(size: 8)
  player.play_day(all_day(:previous, 8))
  player.end_week()
  player
}

test "the report on a day of eight fits a tablet" {
  set_time_limit(120s)
  tab = largest_report().tab
  tab.resize(800, 1280)
  expect not tab.overflows_horizontally(css("html"))
}

test "nothing spills out of the largest report's panels, at any width" {
  set_time_limit(120s)
  tab = largest_report().tab
  var misfits = List<Int>()
  for width in 320..=1280 by 16 {
    tab.resize(width, 800)
    if tab.overflows_horizontally(css("html, .report section, .days li")) { misfits.push(width) }
  }

  expect misfits == []
}

test "clicking about at random breaks nothing" {
  set_time_limit(120s)
  var player = new_player()
  player.begin_day()
  player.tab.run_random_steps(60)
}
