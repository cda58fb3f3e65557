// Returns the board that these announcements lead to.
pub fn board_after(gates: [Gate], announcements: [Announcement]) -> Board {
  var board = Board.opening(gates) else panic("two flights share a gate")
  for announcement in announcements {
    if not board.allows(announcement) { panic("an announcement isn't allowed") }
    board = board.after(announcement)
  }

  board
}

fn gates(board: Board) -> List<Gate> { board.tracks.map(track => track.gate) }

expect [gate_name(0), gate_name(5), gate_name(6), gate_name(11)] == ["A1", "A6", "B1", "B6"]

test "two flights can't open at one gate" {
  expect Board.opening([3, 7, 3]) is none
  expect Board.opening([3, 7, 4]) is not none
}

test "a move sends one flight to an empty gate" {
  board = board_after([3, 7, 4], [:move(1, 9)])
  expect gates(board) == [3, 9, 4]
  expect board.previous_gate_of(1) == 7 and board.previous_gate_of(0) is none
  expect board.flight_at(9) == 1 and board.flight_at(7) is none
  expect not board.allows(:move(0, 9)) and not board.allows(:move(0, 3))
  expect not board.allows(:move(3, 0))
}

test "a swap trades two different flights' gates" {
  board = board_after([3, 7, 4], [:swap(0, 2)])
  expect gates(board) == [4, 7, 3]
  expect not board.allows(:swap(1, 1)) and not board.allows(:swap(1, 3))
}

test "a takeover uses the gate that was just left, and can be chained" {
  expect gates(board_after([3, 7, 4], [:move(1, 9), :takeover(0, 1)])) == [7, 9, 4]
  expect gates(board_after([3, 7, 4], [:move(1, 9), :takeover(0, 1), :takeover(2, 0)])) == [7, 9, 3]
}

test "a gate is only just left until the next announcement" {
  expect not board_after([3, 7, 4], []).allows(:takeover(0, 1))
  expect not board_after([3, 7, 4], [:move(1, 9), :move(2, 0)]).allows(:takeover(0, 1))
  expect not board_after([3, 7, 4], [:move(1, 9), :swap(0, 2)]).allows(:takeover(0, 1))
  expect not board_after([3, 7, 4], [:move(1, 9)]).allows(:takeover(1, 1))
}

test "a swapped flight's previous gate is taken until its partner moves on" {
  expect not board_after([3, 7], [:swap(0, 1)]).has_empty_previous_gate(0)
  expect board_after([3, 7], [:swap(0, 1), :move(1, 9)]).has_empty_previous_gate(0)
  expect not board_after([3, 7], []).has_empty_previous_gate(0)
}
