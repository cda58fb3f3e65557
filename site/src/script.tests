import ./board { Gate, board_after }

// Writes out a script by hand.
pub fn script_of(gates: [Gate], cues: [Cue]) -> Script {
  var script = Script(board_after(gates, []))
  for cue in cues {
    match cue {
      :announce(announcement) => expect script.announce(announcement)
      :ask(flight) => expect script.ask(flight)
      :opening => panic("a script has only one opening")
    }
  }

  script
}

test "an announcement that would put two flights at one gate is refused" {
  var script = script_of([3, 7], [])
  expect not script.announce(:move(0, 7))
  expect script.beats.size == 1
}

test "a question waits until the flight's previous gate is empty" {
  var script = script_of([3, 7], [:announce(:move(0, 5)), :announce(:takeover(1, 0))])
  expect not script.ask(0)
  expect script.announce(:move(1, 9))
  expect script.ask(0)
  expect script.question_count() == 1
}

test "a gate is no longer just left once a question has come between" {
  var script = script_of([3, 7], [:announce(:move(0, 5)), :ask(0)])
  expect not script.announce(:takeover(1, 0))
  expect script.beats.size == 3

  // The same gate can still be given by name, and the next one that's left can be taken over.
  expect script.announce(:move(1, 3))
  expect script.announce(:takeover(0, 1))
  expect script.latest().board.gate_of(0) == 7
}
