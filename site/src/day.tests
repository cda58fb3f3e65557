import ./script { script_of }

// Plays a script to its end, choosing these gates in turn.
pub fn played(take script: Script, choices: [Gate]) -> Day {
  var day = Day(script)
  for chosen in choices {
    while day.scene() is not :question(_) and not day.is_over() { day.step() }
    expect day.direct_to(chosen) is not none
  }

  day
}

// The right answers are 5, 9 and 0.
fn short_script() -> Script {
  script_of(
    [3, 7],
    [
      :announce(:move(0, 5)), :ask(0),
      :announce(:move(1, 9)), :ask(1),
      :announce(:move(0, 0)), :ask(0),
    ],
  )
}

test "a day shows each beat in turn, and waits at a question" {
  var day = Day(short_script())
  expect day.scene() == :opening
  day.step()
  expect day.scene() == :announcement(:move(0, 5)) and day.changes_shown() == 1
  day.step()
  day.step()
  expect day.scene() == :question(0) and day.changes_shown() == 1
  expect day.direct_to(3) == :outdated
  expect day.scene() == :outcome(Answer { at: 2, flight: 0, chosen: 3, verdict: :outdated })
  day.step()
  expect day.scene() == :announcement(:move(1, 9)) and day.changes_shown() == 2
}

test "a gate only counts while someone is asking, and only the first" {
  var day = Day(short_script())
  expect day.direct_to(3) is none
  day.step()
  expect day.direct_to(5) is none
  day.step()
  expect day.direct_to(7) == :borrowed
  expect day.direct_to(5) is none
  expect day.answers.size == 1
}

test "one slip is forgiven, and two aren't" {
  expect played(short_script(), [5, 9, 0]).was_kept_current()
  expect played(short_script(), [5, 7, 0]).was_kept_current()
  expect not played(short_script(), [3, 9, 11]).was_kept_current()
}

test "a day that isn't over hasn't been kept current" {
  day = played(short_script(), [5, 9])
  expect not day.is_over() and not day.was_kept_current()
}
