import test_tabs { becomes_true, css, open_tab, role, wait }
import ./player { Pick, Player, all_day, new_player }

with test_tabs

test "a pause hides the announcement, and then shows it again in full" {
  var player = new_player()
  player.begin_day()
  (heading, sentence) = (player.heading(), player.sentence())
  wait(1900ms)
  player.tab.click("Pause")
  wait(1m)
  expect player.sentence() == "" and player.tab.count(css(".gate.lit")) == 0

  player.tab.click("Resume")
  wait(1900ms)
  expect player.heading() == "{heading} Same one again" and player.sentence() == sentence
  player.hear_change()
  expect player.heading().starts_with("Change 2 ") and player.tab.count(css(".repeat")) == 0
}

test "no announcement goes by in a hidden tab" {
  var player = new_player()
  player.begin_day()
  player.tab.hide()
  wait(1m)
  player.tab.show()
  wait(1m)
  player.tab.click("Resume")
  expect player.heading().starts_with("Change 1 ")
}

test "hiding the tab while a traveler walks loses nothing" {
  var player = new_player()
  player.begin_day()
  city = player.await_question()
  player.tab.click("Gate {player.gate_of(city)}")
  player.tab.hide()
  wait(1m)
  player.tab.show()
  player.tab.click("Resume")
  player.wait_for_next()
  expect player.tab.count(css(".repeat")) == 0
  _ = player.answer(:right)
  expect player.heading() == "Question 2 of 5" and player.tab.is_visible("Right")
}

test "a question waits in a hidden tab without a pause" {
  var player = new_player()
  player.begin_day()
  _ = player.await_question()
  player.tab.hide()
  wait(1m)
  player.tab.show()
  expect not player.tab.is_visible(role(:dialog)) and player.heading() == "Question 1 of 5"
}

type Interruption = pause_button | pause_key | hidden_tab | lost_focus | asked_to_leave

// Goes away for twice as long as any scene lasts, and comes back to a game that has to be paused.
fn interrupt(player: Player, how: Interruption) {
  tab = player.tab
  match how {
    :pause_button => tab.click("Pause")
    :pause_key => tab.press("p")
    :hidden_tab => tab.hide()
    :lost_focus => leave_window(player)
    :asked_to_leave => begin_to_leave(player)
  }

  wait(10s)
  if how == :hidden_tab { tab.show() }
  expect tab.is_visible(role(:dialog))
  tab.click("Resume")
}

// Tab, at the page's last control, moves the focus out to the browser's own toolbar.
fn leave_window(player: Player) { player.tab.press_in("Gate B6", "tab") }

// A test's tab always agrees to leave, so this only sends the event that comes before the browser
// asks. test/stay.py answers the real question.
fn begin_to_leave(player: Player) { player.tab.fire_event(css("main"), "beforeunload") }

test "no announcement goes by once the window has lost the focus" {
  var player = new_player()
  player.begin_day()
  heading = player.heading()

  // The focus can move about inside the page.
  player.tab.press_in("Gate B5", "tab")
  expect player.heading() == heading

  leave_window(player)
  wait(1m)
  expect player.heading() == "Paused"
  player.tab.click("Resume")
  expect player.heading() == "{heading} Same one again"
}

test "a question waits without a pause when the window loses the focus" {
  var player = new_player()
  player.begin_day()
  _ = player.await_question()
  leave_window(player)
  wait(1m)
  expect not player.tab.is_visible(role(:dialog)) and player.heading() == "Question 1 of 5"
}

test "someone who's interrupted at every turn still sees each announcement in full" {
  set_time_limit(120s)
  how = each(Interruption.pause_button, :pause_key, :hidden_tab, :lost_focus, :asked_to_leave)
  delays = [0s, 1100ms, 1800ms]
  var player = new_player(size: 2), changes = 0
  player.begin_day()
  for question in 0..4 {
    while player.heading().starts_with("Change") {
      changes += 1
      (heading, sentence) = (player.heading(), player.sentence())
      expect heading.starts_with("Change {changes} ") and not heading.ends_with("again")
      wait(delays[changes % 3])
      interrupt(player, how)
      wait(1900ms)
      expect player.heading() == "{heading} Same one again" and player.sentence() == sentence
      player.hear_change()
    }

    city = player.await_question()
    player.tab.click("Gate {player.gate_of(city)}")
    wait(delays[question % 3])
    interrupt(player, how)
    wait(1250ms)
    expect player.tab.texts(css(".sign strong")) == ["Right"]
    player.wait_for_next()
  }

  expect player.tab.is_visible("4 of 4 right")
}

test "the opening board stays for a second at least" {
  tab = new_player().tab
  wait(900ms)
  expect tab.is_disabled("Got them")
  wait(200ms)
  expect tab.is_enabled("Got them")
}

test "a verdict stays long enough to read, and longer if it names the right gate for a wrong one" {
  (pick, time) = each((Pick.right, 1300ms), (Pick.previous, 3500ms))
  var player = new_player()
  player.begin_day()
  city = player.await_question()
  player.tab.click("Gate {player.gate_for(city, pick)}")
  expect becomes_true(2s, () => player.tab.count(css(".sign strong")) == 1)
  wait(time - 200ms)
  expect player.tab.count(css(".sign strong")) == 1
  wait(300ms)
  expect player.heading().starts_with("Change ")
}

test "a gate can be typed, but not while the game is paused" {
  var player = new_player()
  player.begin_day()
  gate = player.gate_of(player.await_question())
  letter = gate.first_bytes(1).lower_ascii()
  keys: List<Text> = [each(letter, "shift+{letter}"), "{Char(gate[1])}"]

  player.tab.press("p")
  for key in keys { player.tab.press(key) }
  expect player.tab.is_visible(role(:dialog))
  player.tab.press("escape")
  expect player.sentence().contains("Which gate")

  for key in keys { player.tab.press(key) }
  expect player.sentence().ends_with("trudges off to {gate}…")
}

test "a gate's number can be typed after some thought" {
  var player = new_player()
  player.begin_day()
  _ = player.await_question()
  player.tab.press("a")
  player.tab.press("b")
  expect player.tab.texts(css(".passed-over")) == ["A1", "A2", "A3", "A4", "A5", "A6"]
  wait(5s)
  player.tab.press("4")
  expect player.sentence().ends_with("trudges off to B4…")

  // The letter doesn't carry over to the next question.
  player.wait_for_next()
  player.tab.press("b")
  _ = player.await_question()
  player.tab.press("4")
  expect player.sentence().contains("Which gate")
}

test "a week that's ended in the middle leaves nothing behind for the next" {
  var player = new_player()
  player.begin_day()
  _ = player.answer(:previous)
  player.tab.press("escape")
  player.tab.click("End the week")
  wait(1m)
  player.tab.click("Start the week")
  expect player.tab.is_disabled("Got them")
  player.play_day(all_day(:right, 3))
  expect player.tab.is_visible("5 of 5 right")
}

test "each week is a different one" {
  var player = new_player(size: 6)
  player.read_departures()
  first_week = copy player.gates
  player.end_week()
  player.tab.click("Start the week")
  player.read_departures()
  expect player.gates != first_week
}

test "the browser asks before a reload throws a week away" {
  var player = new_player()
  player.begin_day()
  player.tab.reload()
  expect player.tab.browser_messages() == ["Leave site?"]
}

type Stage =
  | first_screen
  | opening
  | announcement
  | question
  | outcome
  | evening
  | report
  | home_again
  | logbook

fn player_at(stage: Stage) -> Player {
  if stage == :first_screen {
    tab = open_tab("/")
    tab.click("Sprint")
    return Player { tab }
  }

  var player = new_player(size: 2)
  if stage is :announcement | :question | :outcome { player.begin_day() }
  if stage == :question { _ = player.await_question() }
  if stage == :outcome { _ = player.answer(:right) }
  if stage is :evening | :report | :home_again | :logbook { player.play_day(all_day(:right, 2)) }
  if stage is :report | :home_again | :logbook { player.end_week() }
  if stage == :home_again { player.tab.click("Play another week") }
  if stage == :logbook { player.tab.click("Logbook") }
  player
}

test "the browser asks before the page is left just while a week is being played, paused or not" {
  set_time_limit(120s)
  stage = each(Stage.all)
  tab = player_at(stage).tab
  is_playing = stage is not :first_screen | :report | :home_again | :logbook
  if is_playing and each(false, true) { tab.click("Pause") }
  if each(true, false) { tab.reload() } else { tab.visit("/") }
  expect tab.browser_messages() == List.filled(Int(is_playing), "Leave site?")
}

test "someone who chooses to stay loses nothing" {
  var player = new_player()
  player.play_day(all_day(:right, 3))
  player.leave_evening()
  player.begin_day()
  player.hear_change()
  (heading, sentence) = (player.heading(), player.sentence())
  expect heading.starts_with("Change 2 ")
  wait(1500ms)
  interrupt(player, :asked_to_leave)
  wait(1900ms)
  expect player.heading() == "{heading} Same one again" and player.sentence() == sentence

  player.end_week()
  expect player.tab.texts(css(".days h3")) == ["Monday"]
}
