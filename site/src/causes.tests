import ./day { played }
import ./planner { GroupSize }
import ./script { script_of }
import ./week { Week, finish_today }

fn wrong_of_asked(days: [Day]) -> List<(Int, Int)> {
  Cause.all.map(cause => tally(questions_in(days), cause)).map(found => (found.wrong, found.asked))
}

test "a question goes to the last announcement that moved its own flight" {
  // Bern starts at A1, Nice at A5 and Rome at B1.
  (bern, nice, rome) = (0, 1, 2)
  script = script_of(
    [0, 4, 6],
    [
      :announce(:move(bern, 9)), :announce(:takeover(nice, bern)), :ask(nice),
      :announce(:move(nice, 2)), :ask(bern),
      :announce(:swap(bern, rome)), :announce(:move(bern, 11)), :ask(rome),
    ],
  )
  expect wrong_of_asked([played(script, [0])]) == [(0, 0), (0, 0), (0, 1)]
  expect wrong_of_asked([played(script, [0, 9])]) == [(0, 1), (0, 0), (0, 1)]
  expect wrong_of_asked([played(script, [0, 9, 6])]) == [(0, 1), (1, 1), (0, 1)]
}

test "a swap moves the flight that it names first too" {
  script = script_of([0, 4], [:announce(:swap(0, 1)), :announce(:move(1, 9)), :ask(0)])
  expect wrong_of_asked([played(script, [0]), played(script, [4])]) == [(0, 0), (1, 2), (0, 0)]
}

test "the three kinds add up to a day's answers" (size: GroupSize, seed: Int) {
  var week = Week(size, seed)
  finish_today(edit week, 3)
  tallies = wrong_of_asked([week.today])
  expect tallies.sum(pair => pair.0) == 3 and tallies.sum(pair => pair.1) == size + 2
}

test "the percent is the nearest whole one, if there were any questions" {
  tallies = [(0, 0), (0, 4), (1, 3), (2, 3), (1, 8), (5, 5)]
  expect tallies.map(((wrong, asked)) => Tally { asked, wrong }.percent_wrong())
    == [none, 0, 33, 67, 13, 100]
}
