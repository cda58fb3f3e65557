import ./planner { GroupSize }

// Plays today, with a wrong gate at these questions. Returns the flight of each wrong answer.
fn slip_at(edit week: Week, questions: [Int]) -> List<Int> {
  var sent_wrong = List<Int>()
  while not week.today.is_over() {
    if week.today.scene() is :question(flight) {
      gate = week.today.board().gate_of(flight)
      is_slip = questions.has(week.today.answers.size)
      _ = week.direct_to(if is_slip { (gate + 1) % 12 } else { gate })
      if is_slip { sent_wrong.push(flight) }
    }

    week.step()
  }

  sent_wrong
}

test "the evening says how many different travelers were sent wrong, or how many weren't" (
  size: GroupSize,
  seed: Int,
  slips: [u8; 10],
) {
  var week = Week(size, seed)
  questions = slips[..each(0, 1, 2, 3, 10)].map(slip => Int(slip) % (size + 2))
  sent_wrong = slip_at(edit week, questions)
  expected = match sent_wrong.size {
    0 => "You kept {size} flights current."
    1 => "You kept {size - 1} of {size} flights current."
    else => "{Set.of(sent_wrong).size} of {size} flights got away from you."
  }

  expect evening(week).cut_text(" Tomorrow's").0 == expected
}
