import test_tabs { css, open_tab, role, wait }

with test_tabs

test "the first screen shows Monday's group, and remembers the player's choices" {
  tab = open_tab("/")
  expect tab.is_visible(role(:heading, "Now Boarding Somewhere Else"))
  expect tab.count(css(".lineup li")) == 3
  tab.click("6")
  tab.click("Sprint")
  tab.reload()
  expect tab.count(css(".lineup li")) == 6
  expect tab.texts(css("[aria-pressed=true]")) == ["6", "Sprint"]
  tab.click("Start the week")
  expect tab.count(css(".departures li")) == 6
}

test "the opening board can't be dismissed by a double click, and then waits for the player" {
  tab = open_tab("/")
  tab.click("Start the week")
  expect tab.is_disabled("Got them")
  wait(1m)
  expect tab.is_focused("Got them")
  tab.press("enter")
  expect tab.count(css(".departures li")) == 0
}

test "each announcement shows for as long as the pace says" {
  (pace, label, time) = each(("Stroll", "5s", 5s), ("Brisk", "3.5s", 3500ms), ("Sprint", "2s", 2s))
  tab = open_tab("/")
  tab.click(pace)
  expect tab.is_visible("Pace: {label} for each change")
  tab.click("Start the week")
  tab.click("Sound")
  wait(2s)
  tab.click("Got them")
  wait(time - 100ms)
  expect tab.has_text(css(".sign h2"), "Change 1 ")
  wait(200ms)
  expect tab.has_text(css(".sign h2"), "Change 2 ")
}
