// The first few answers are wrong, and the rest are right.
pub fn finish_today(edit week: Week, wrong: Int) {
  while not week.today.is_over() {
    if week.today.scene() is :question(flight) {
      board = week.today.board()
      previous = board.previous_gate_of(flight) else panic("an asker has moved")
      is_right = week.today.answers.size >= wrong
      _ = week.direct_to(if is_right { board.gate_of(flight) } else { previous })
    } else {
      week.step()
    }
  }
}

fn sizes_after(first_size: GroupSize, good_days: [Bool]) -> List<Int> {
  var week = Week(first_size, 1)
  for is_good in good_days {
    finish_today(edit week, if is_good { 0 } else { largest_group })
    week.begin_tomorrow()
  }

  week.finished_days().map(day => Int(day.group_size()))
}

test "the group grows after a good day and shrinks after a bad one" {
  expect sizes_after(3, [true, true, false, true, false]) == [3, 4, 5, 4, 5]
}

test "the group stays between two and eight" {
  expect sizes_after(3, [false, false, false, true, true]) == [3, 2, 2, 2, 3]
  expect sizes_after(7, [true, true, true, false, true]) == [7, 8, 8, 8, 7]
}

test "there's no day after Friday" {
  expect sizes_after(2, [true, true, true, true, true, true]) == [2, 3, 4, 5, 6]
}

test "any week has five days, each sized by how the one before went" (
  first_size: GroupSize,
  seed: Int,
  slips: [u8; 5],
) {
  var week = Week(first_size, seed), size: Int = first_size
  for weekday in 0..5 {
    expect week.weekday() == weekday and week.today.group_size() == size
    wrong = Int(slips[weekday]) % 4
    finish_today(edit week, wrong)
    expect week.today.was_kept_current() == (wrong < 2)
    expect week.today.flights_kept() == (if wrong < 2 { Size(size - wrong) } else { none })
    if wrong < 2 and size < 8 { size += 1 }
    if wrong >= 2 and size > 2 { size -= 1 }
    week.begin_tomorrow()
  }

  expect week.weekday() == 4 and week.finished_days().size == 5
}

test "a week that's left and carried on before every day has the same groups, and ends on Friday" (
  first_size: GroupSize,
  seeds: [Int; 5],
  good_days: [Bool; 5],
) {
  var week = Week(first_size, 1)
  for weekday, is_good in good_days {
    if weekday > 0 {
      week = Week.carry_on(week.finished_days(), seeds[weekday]) else never
    }

    finish_today(edit week, if is_good { 0 } else { largest_group })
  }

  days = week.finished_days()
  expect days.map(day => Int(day.group_size())) == sizes_after(first_size, good_days)
  expect Week.carry_on(days, seeds[0]) is none and Week.carry_on([], seeds[0]) is none
}

test "a day that's under way can't be skipped, and isn't reported" {
  var week = Week(3, 1)
  week.step()
  week.begin_tomorrow()
  expect week.weekday() == 0 and week.today.at == 1
  expect week.finished_days().is_empty()
}

test "two days of one size have different scripts" {
  var week = Week(2, 1)
  finish_today(edit week, largest_group)
  week.begin_tomorrow()
  expect week.today.script != week.earlier_days[0].script
}
