import ./board { board_after }

// Flight 0 goes from gate 3 by way of 5 and 6 to 8, and flight 1 takes over its first gate.
fn busy_board() -> Board {
  board_after([3, 7, 4], [:move(0, 5), :takeover(1, 0), :move(0, 6), :move(0, 8)])
}

test "each kind of answer gets its own verdict" {
  board = busy_board()
  expect judge(board, 0, 8) == :right
  expect judge(board, 0, 6) == :outdated and judge(board, 0, 5) == :outdated
  expect judge(board, 0, 4) == :borrowed
  expect judge(board, 0, 11) == :invented
}

test "an older gate that another flight has now is someone else's" {
  expect judge(busy_board(), 0, 3) == :borrowed
}

test "an empty gate that only another flight has had is an invention" {
  expect judge(busy_board(), 0, 7) == :invented
}

test "a flight that has come back to an old gate is right to be sent there" {
  expect judge(board_after([3, 7], [:move(0, 5), :move(0, 3)]), 0, 3) == :right
}

test "the gates are counted by verdict" {
  expect Verdict.all.map(verdict => count_gates(busy_board(), 0, verdict)) == [1, 2, 2, 7]
}
