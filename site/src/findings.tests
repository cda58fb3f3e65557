import random
import ./board { Gate }
import ./day { played }
import ./script { Cue, script_of }
import ./planner { GroupSize }
import ./week { Week, finish_today }

// Flights 0 and 1 ask in turn. The right answers are 8, 9, 10 and 11, and the gates that were just
// left are 0, 1, 8 and 9. Gate 2 is flight 2's all day, and in a group of up to 7, gate 7 is
// unused.
fn day_of(size: Size, choices: [Gate]) -> Day {
  var cues = List<Cue>()
  for turn in 0..4 {
    cues.push(:announce(:move(turn % 2, 8 + turn)))
    cues.push(:ask(turn % 2))
  }

  played(script_of(List.filled_by(size, flight => Gate(flight)), cues), choices)
}

// A day as the game plans it, so that everyone asks.
fn full_day(size: GroupSize, wrong: Int) -> Day {
  var week = Week(size, 1)
  finish_today(edit week, wrong)
  week.today
}

test "the answers are counted by kind, over all the days" {
  days = [day_of(3, [0, 1, 2, 11]), day_of(4, [8, 2, 0, 7])]
  expect Verdict.all.map(verdict => count(days, verdict)) == [2, 3, 2, 1]
  expect answer_count(days) == 8 and mistake_count(days) == 6
}

test "the capacity is the most flights that a kept day counts for, whenever that was" {
  expect capacity([full_day(3, 0), full_day(5, 0), full_day(8, 2), full_day(4, 0)]) == 5
  expect capacity([full_day(3, 0), full_day(5, 1), full_day(8, 2), full_day(4, 1)]) == 4
  expect capacity([full_day(3, 2), full_day(4, 2)]) is none
  expect capacity([]) is none
}

test "luck is worked out from the gates at each wrong answer" {
  // At the first question, the 11 wrong gates are 1 old, 2 taken and 8 unused. At the last, they're
  // 2 old, 2 taken and 7 unused.
  days = [day_of(3, [7, 9, 10, 2])]
  expect mistakes.map(kind => (count_by_luck(days, kind) * 11.0).to_fixed(3))
    == ["3.000", "4.000", "15.000"]
}

test "a few mistakes aren't called a habit" {
  expect diagnose([day_of(3, [8, 9, 10, 11])]) == :flawless
  expect diagnose([day_of(3, [0, 1, 10, 11])]) == :too_few_to_tell
}

test "a kind of mistake is a habit only if luck wouldn't explain it" {
  expect diagnose([day_of(3, [0, 1, 8, 11])]) == :tripped_by(:outdated)
  expect diagnose([day_of(3, [2, 2, 2, 11])]) == :tripped_by(:borrowed)
  expect diagnose([day_of(3, [0, 2, 7, 11])]) == :no_pattern

  // Most wrong gates are inventions in a group of 3, but few are in a group of 7.
  expect diagnose([day_of(3, [7, 7, 7, 7])]) == :no_pattern
  expect diagnose([day_of(7, [7, 7, 7, 7])]) == :tripped_by(:invented)
}

test "old answers can stand out without being the commonest mistake" {
  expect diagnose(slips(3, 3, 4)) == :tripped_by(:outdated)

  // With more old gates to hit, 3 of 7 is 2.09 more than luck, and two standard deviations are
  // 1.76. But among the empty gates, it's 1.89 and 1.91.
  days = [day_of(3, [0, 1, 7, 11]), day_of(3, [7, 7, 8, 7])]
  expect count(days, :outdated) == 3 and count(days, :invented) == 4
  expect beats_guessing(days, :outdated, :wrong_gates) and diagnose(days) == :no_pattern

  // 3 of 8 just falls short, at 1.91 and 1.92.
  expect diagnose([day_of(3, [0, 1, 7, 7]), day_of(3, [7, 7, 8, 7])]) == :no_pattern
}

// A day of one question. Its flight has left `old_gates` of the empty gates, among them gate 0, and
// has never had gate 11. Gate 1 is another flight's.
fn one_question(size: Size, old_gates: Int, chosen: Gate) -> Day {
  moves = List.filled_by(old_gates, move => Cue.announce(:move(0, Gate(size + move))))
  played(script_of(List.filled_by(size, flight => Gate(flight)), moves + [:ask(0)]), [chosen])
}

fn slips(size: Size, outdated: Int, invented: Int, old_gates: Int = 1) -> List<Day> {
  List.filled(outdated, one_question(size, old_gates, 0))
    + List.filled(invented, one_question(size, old_gates, 11))
}

test "outdated gates have to stand out among the empty gates too" {
  expect diagnose(slips(8, 3, 6)) == :tripped_by(:invented)
  expect diagnose(slips(8, 4, 5)) == :no_pattern
  expect diagnose(slips(8, 5, 4)) == :tripped_by(:outdated)
  expect count_by_luck(slips(8, 5, 4), :outdated).to_fixed(3) == (9.0 / 11.0).to_fixed(3)
}

test "the empty gates are only mentioned if they alone keep outdated gates from standing out" {
  expect [2, 3, 4, 5].map(outdated => empty_gates_could_explain(slips(8, outdated, 9 - outdated)))
    == [false, true, true, false]
  expect not empty_gates_could_explain([])
}

test "the empty gates are mentioned from the third wrong answer, and never before" {
  // Every empty gate is an old one, so no number of these stands out among them.
  two = slips(8, 2, 0, old_gates: 4)
  three = slips(8, 3, 0, old_gates: 4)
  expect empty_gates_could_explain(three) and not empty_gates_could_explain(two)

  // Only their number rules these two out.
  pair = slips(8, 1, 0) + slips(8, 1, 0, old_gates: 4)
  expect beats_guessing(pair, :outdated, :wrong_gates)
  expect not beats_guessing(pair, :outdated, :empty_gates) and not empty_gates_could_explain(pair)
}

test "other people's gates play no part in the comparison with the empty gates" {
  expect diagnose(slips(8, 5, 4) + List.filled(6, one_question(8, 1, 1))) == :tripped_by(:outdated)
}

test "outdated gates still have to stand out among all the wrong gates" {
  // 3 of 11 is 2 more than luck, and two standard deviations are 1.91. 3 of 12 is 1.91 and 1.99.
  borrowed = one_question(3, 1, 1)
  expect diagnose(slips(3, 3, 0) + List.filled(8, borrowed)) == :tripped_by(:outdated)
  expect diagnose(slips(3, 3, 0) + List.filled(9, borrowed)) == :tripped_by(:borrowed)
}

test "exactly two standard deviations above the empty gates is enough" {
  // At 1 in 5, 25 guesses give 5 with a deviation of 2. At 2 in 6, 18 give 6 with one of 2.
  expect diagnose(slips(7, 9, 16)) == :tripped_by(:outdated)
  expect diagnose(slips(7, 8, 17)) != :tripped_by(:outdated)
  expect diagnose(slips(6, 10, 8, old_gates: 2)) == :tripped_by(:outdated)
  expect diagnose(slips(6, 9, 9, old_gates: 2)) != :tripped_by(:outdated)
}

test "old gates show no habit if every empty gate was an old one" {
  expect diagnose(slips(8, 9, 0, old_gates: 4)) == :no_pattern
}

type Slipper = to_any_empty_gate | often_to_previous_gate

// Plays a week from 3, with a chance of a slip of 10% for each traveler after the first.
fn week_of(slipper: Slipper, seed: Int) -> List<Day> {
  var week = Week(3, seed), rng = random.new(seed)
  while not (week.is_last_day() and week.today.is_over()) {
    if week.today.scene() is :question(flight) {
      board = week.today.board()
      wrong =
        List.filled_by(gate_count, gate => Gate(gate)).filter(gate => gate != board.gate_of(flight))
      chosen = match slipper {
        _ if not rng.chance(0.1 * F64(board.flight_count() - 1)) => some(board.gate_of(flight))
        :to_any_empty_gate => rng.choice(wrong.filter(gate => board.is_empty_at(gate)))
        :often_to_previous_gate if rng.chance(0.3) => board.previous_gate_of(flight)
        :often_to_previous_gate => rng.choice(wrong)
      }

      _ = week.direct_to(chosen else panic("there's a gate of each kind"))
    }

    week.step()
    week.begin_tomorrow()
  }

  week.finished_days()
}

// The share of logbooks, each of so many weeks, that are told that old answers trip them.
fn share_told_yes(slipper: Slipper, weeks: Int, logbooks: Int) -> F64 {
  diagnoses = List.filled_by(logbooks, logbook => {
    diagnose(
      List.filled_by(weeks, at => logbook * weeks + at).flat_map(seed => week_of(slipper, seed))
    )
  })

  F64(diagnoses.count(found => found == :tripped_by(:outdated))) / F64(logbooks)
}

test "someone who slips to any empty gate alike is seldom told that old answers trip them" {
  set_time_limit(120s)
  expect share_told_yes(:to_any_empty_gate, 1, 2000) < 0.05
  expect share_told_yes(:to_any_empty_gate, 10, 1000) < 0.05
}

test "someone whose slips are the previous gate 30% of the time is told so within five weeks" {
  set_time_limit(120s)
  expect share_told_yes(:often_to_previous_gate, 5, 1000) >= 0.8
}

test "someone who guesses blindly is seldom told that old answers trip them" {
  var rng = random.new(1), accused = 0
  for seed in 0..200 {
    var week = Week(3, seed)
    while week.finished_days().size < 5 {
      _ = week.direct_to(rng.below(gate_count))
      week.step()
      week.begin_tomorrow()
    }

    if diagnose(week.finished_days()) == :tripped_by(:outdated) { accused += 1 }
  }

  expect accused <= 12
}

// Plays a week as someone who always knows where the first three flights are. For any other, they
// guess among all the gates, or if they're shrewd, among those that the three don't have.
fn week_tracking_three(seed: Int, is_shrewd: Bool) -> List<Day> {
  var week = Week(3, seed), rng = random.new(seed)
  while not (week.is_last_day() and week.today.is_over()) {
    if week.today.scene() is :question(flight) {
      known = week.today.board().tracks[..3].map(track => track.gate)
      guesses = List
        .filled_by(gate_count, gate => Gate(gate))
        .filter(gate => not (is_shrewd and known.has(gate)))
      _ = week.direct_to(known.get(flight) else (rng.choice(guesses) else never))
    }

    week.step()
    week.begin_tomorrow()
  }

  week.finished_days()
}

test "someone who tracks exactly three flights is told three in most weeks, and seldom five" {
  set_time_limit(120s)
  is_shrewd = each(false, true)
  told = List.filled_by(1000, seed => capacity(week_tracking_three(seed, is_shrewd)) else 0)
  expect told.count(flights => flights == 3) >= 700
  expect told.count(flights => flights >= 5) < 50
}
