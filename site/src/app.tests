import test_tabs { css, open_tab, role }

with test_tabs

test "the first screen names the game and shows the group" {
  tab = open_tab("/")
  expect tab.is_visible(role(:heading, "Now Boarding Somewhere Else"))
  expect tab.count(css(".lineup li")) == 8
}
