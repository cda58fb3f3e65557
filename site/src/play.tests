import test_tabs { css }
import ./player { all_day, new_player, with_slips }

with test_tabs

test "someone who remembers all that's shown gets a whole week right" {
  set_time_limit(120s)
  var player = new_player(size: 5)
  for (weekday, size) in [("Mon", 5), ("Tue", 6), ("Wed", 7), ("Thu", 8), ("Fri", 8)] {
    expect player.tab.texts(css("[aria-current=step]")) == [weekday]
    expect player.tab.count(css(".walker")) == size
    player.play_day(all_day(:right, size))
    expect player.tab.is_visible("{size + 2} of {size + 2} right")
    player.leave_evening()
  }
}

test "the evening sums up the day, and says how large tomorrow's group is" {
  var player = new_player()
  player.play_day([:right, :previous, :someone_elses, :made_up, :right])
  expect player.heading() == "Monday is over" and player.tab.is_visible("2 of 5 right")
  expect player.marks_in(".sign")
    == ["Right", "Outdated gate", "Someone else's gate", "Invention", "Right"]
  lost = Set.of(player.answers[1..4].map(((city, _)) => city)).size
  expect player.sentence() == "{lost} of 3 flights got away from you. Tomorrow's group has 2."
  expect player.tab.count(css(".walker.away, .gate.lit")) == 0

  player.tab.click("On to Tuesday")
  player.play_day([:previous, :right, :right, :previous])
  expect player.sentence() == "2 of 2 flights got away from you. Tomorrow's group has 2 again."

  player.tab.click("On to Wednesday")
  player.play_day([:right, :right, :previous, :right])
  expect player.sentence() == "You kept 1 of 2 flights current. Tomorrow's group has 3."

  player.tab.click("On to Thursday")
  expect player.tab.texts(css(".calendar .lost")) == ["Mon", "Tue"]
  expect player.tab.texts(css(".calendar .kept")) == ["Wed"]
}

test "two wrong answers in a group of eight lose two flights, and not all eight" {
  var player = new_player(size: 8)
  player.play_day(with_slips(2, 8))
  expect player.sentence() == "2 of 8 flights got away from you. Tomorrow's group has 7."
}

test "a traveler who's sent wrong twice loses the day, but only one flight" {
  var player = new_player(size: 2)
  player.play_day([:previous, :right, :previous, :right])
  expect player.sentence() == "1 of 2 flights got away from you. Tomorrow's group has 2 again."
}

test "the evenings and the report count a week in the same way" {
  var player = new_player(size: 3)
  for (size, wrong, sentence) in [
    (3, 0, "You kept 3 flights current. Tomorrow's group has 4."),
    (4, 1, "You kept 3 of 4 flights current. Tomorrow's group has 5."),
    (5, 2, "2 of 5 flights got away from you. Tomorrow's group has 4."),
    (4, 0, "You kept 4 flights current. Tomorrow's group has 5."),
    (5, 1, "You kept 4 of 5 flights current."),
  ] {
    player.play_day(with_slips(wrong, size))
    expect player.sentence() == sentence
    player.leave_evening()
  }

  expect player.tab.texts(css("h1")) == ["You can keep 4 flights current"]
  expect player.tab.texts(css(".stub dd"))[0] == "27 of 31"
}

test "pressing Enter twice in the evening doesn't skip tomorrow's board" {
  var player = new_player()
  player.play_day(all_day(:right, 3))
  player.tab.press("enter")
  player.tab.press("enter")
  expect player.heading() == "Tuesday's departures"
}

test "the sound stays off once it's turned off" {
  tab = new_player().tab
  tab.reload()
  tab.click("Start the week")
  expect tab.attribute("Sound", "aria-pressed") == "false"
}

test "a day can be played with every chime on" {
  set_time_limit(120s)
  var player = new_player()
  player.tab.click("Sound")
  expect player.tab.attribute("Sound", "aria-pressed") == "true"
  player.play_day([:right, :previous, :right, :right, :right])
}

test "a day of five has seven questions, from all five travelers" {
  var player = new_player(size: 5)
  player.begin_day()
  while not player.heading().ends_with(" is over") {
    _ = player.answer(:right)
    player.wait_for_next()
  }

  expect Set.of(player.answers.map(((city, _)) => city)).size == 5 and player.answers.size == 7
  expect player.sentence() == "You kept 5 flights current. Tomorrow's group has 6."
  player.end_week()
  expect player.tab.texts(css("h1")) == ["You can keep at least 5 flights current"]
  player.tab.click("Play another week")
  expect player.tab.texts(css(".record")) == ["Your record at this pace: 5 flights"]
}
