import ./saved_week { entry_of }

// Lets the scene's timer run out.
fn wait_out(edit game: Game) {
  time = game.time_needed() else panic("this scene waits for the player")
  game.note_shown(game.current_showing(), time)
}

fn at_first_announcement() -> Game {
  var game = Game()
  game.start_week(3, 1, :sprint)
  wait_out(edit game)
  game.dismiss_opening()
  expect game.scene() is :announcement(_) and game.week.today.at == 1
  game
}

test "an announcement needs its whole time at one go" {
  var game = at_first_announcement()
  showing = game.current_showing()
  game.note_shown(showing, 1999ms)
  game.note_shown(showing, 1999ms)
  expect game.week.today.at == 1
  game.note_shown(showing, 2s)
  expect game.week.today.at == 2

  // The same timer can't end the next one too.
  game.note_shown(showing, 2s)
  expect game.week.today.at == 2
}

test "a timer from before a pause counts for nothing, however short the pause" {
  var game = at_first_announcement()
  showing = game.current_showing()
  game.pause()
  game.resume()
  game.note_shown(showing, 2s)
  expect game.week.today.at == 1 and game.is_repeat
  wait_out(edit game)
  expect game.week.today.at == 2 and not game.is_repeat
}

test "a stall of over a second pauses an announcement, whose timer then counts for nothing" {
  var game = at_first_announcement()
  showing = game.current_showing()
  game.note_stall(1s)
  expect game.is_in_view() and game.current_showing() == showing
  game.note_stall(1001ms)
  game.note_shown(showing, 2s)
  expect game.is_paused and game.week.today.at == 1
}

test "a timer from one week counts for nothing in the next" {
  var game = at_first_announcement()
  showing = game.current_showing()
  game.start_week(3, 1, :sprint)
  wait_out(edit game)
  game.dismiss_opening()
  game.note_shown(showing, 2s)
  expect game.week.today.at == 1
}

test "a week is carried on at its own pace, unless it has had its five days" {
  var game = at_first_announcement()
  game.pause()
  expect not game.carry_on(entry_of([0, 0, 0, 0, 0], pace: :stroll), 2)
  expect game.is_paused and game.pace == :sprint
  expect game.carry_on(entry_of([0, 0, 0, 2], pace: :stroll), 2)
  expect game.is_in_view() and game.pace == :stroll and game.scene() == :opening
  expect game.week.is_last_day() and game.week.today.group_size() == 5
}

test "a question takes no answer while it's paused or off the screen" {
  var game = at_first_announcement()
  while game.scene() is not :question(_) { wait_out(edit game) }
  game.pause()
  expect not game.direct_to(0)
  game.resume()
  if each(true, false) {
    game.go_home()
    expect not game.direct_to(0)
  } else {
    expect game.direct_to(0)
  }
}

type Event = pause | resume | absence | stall | dismiss | tomorrow | choose(Gate) | timer

fn apply(edit game: Game, event: Event) {
  match event {
    :pause => game.pause()
    :resume => game.resume()
    :absence => game.note_absence()
    :stall => game.note_stall(10s)
    :dismiss => game.dismiss_opening()
    :tomorrow => game.start_tomorrow()
    :choose(gate) => _ = game.direct_to(gate)
    :timer => if game.time_needed() is not none { wait_out(edit game) }
  }
}

// The claims say what can't happen, and a game that was stuck would keep most of them.
test "whatever has happened, the week can still be finished" (seed: Int, events: List<Event>) {
  var game = Game()
  game.start_week(2, seed, :brisk)
  for event in events { apply(edit game, event) }
  for _ in 0..200 {
    for event in [Event.resume, :timer, :dismiss, :choose(0), :tomorrow] { apply(edit game, event) }
  }

  expect game.is_evening and game.week.finished_days().size == 5
  game.show_report()
  expect game.screen == :report
}
