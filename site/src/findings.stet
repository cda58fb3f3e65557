// What the closing report says about the days that were played.
import ./board { Board, gate_count }
import ./day { Day, flights_earned, is_right, wrong_answers_add_up }
import ./verdict { Verdict, count_gates, mistakes }

// Fewer than this say nothing about a habit.
pub const fewest_telling_mistakes = 3

// A chance is a whole number out of this, which every number of gates divides. In floats, a count
// that's exactly two standard deviations above luck could fall on either side.
const certainty = 27_720

// The gates that a blind guess is made among.
type Pool = wrong_gates | empty_gates

pub type Diagnosis = flawless | too_few_to_tell | tripped_by(Verdict) | no_pattern

pub fn answer_count(days: [Day]) -> Int {
  claim if days.all(day => day.is_over()) {
    result == days.sum(day => Int(day.script.question_count()))
  }

  days.sum(day => Int(day.answers.size))
}

pub fn count(days: [Day], verdict: Verdict) -> Int {
  claim result == answers_judged(days, verdict)

  days.sum(day => Int(day.count(verdict)))
}

pub fn mistake_count(days: [Day]) -> Int {
  claim result == wrong_answers(days)

  // The kinds that the report lists account for each wrong answer, just once.
  claim result == mistakes.sum(kind => answers_judged(days, kind))

  proof verdicts_add_up(days)
  answer_count(days) - count(days, :right)
}

pub spec fn answers_judged(days: [Day], verdict: Verdict) -> Int {
  days.sum(day => Int(day.answers.count(answer => answer.verdict == verdict)))
}

spec fn wrong_answers(days: [Day]) -> Int {
  days.sum(day => Int(day.answers.count(answer => not is_right(day.script, answer))))
}

proof fn verdicts_add_up(days: [Day]) {
  claim wrong_answers(days) == days.sum(day => Int(day.answers.size)) - answers_judged(days, :right)
  claim wrong_answers(days)
    == answers_judged(days, :outdated)
      + answers_judged(days, :borrowed)
      + answers_judged(days, :invented)

  if days.last() is some(day) {
    verdicts_add_up(days[..days.size - 1])
    wrong_answers_add_up(day)
  }
}

// The most flights that any one day counts for.
pub fn capacity(days: [Day]) -> Size? {
  claim (result is none) == days.all(day => not day.was_kept_current())
  claim if result is some(flights) {
    (any day in days { day.was_kept_current() and flights_earned(day) == flights })
      and every day in days {
        if day.was_kept_current() { flights_earned(day) <= flights }
      }
  }

  var largest: Size? = none
  for day in days {
    if day.flights_kept() is some(flights) { largest = max(flights, largest else 0) }
  }

  largest
}

table Pool.has(self, verdict: Verdict) -> Bool {
  _            | :right    => false
  :empty_gates | :borrowed => false
  _            | _         => true
}

fn Pool.size_on(self, board: Board) -> Int {
  gate_count - (if self == :wrong_gates { 1 } else { board.flight_count() })
}

// For each answer that chose a gate in the pool, the chance that one picked blindly from there
// would have got this verdict. Counts alone would mislead, since a flight has few old gates and
// there are many to invent.
fn blind_chances(days: [Day], verdict: Verdict, pool: Pool) -> List<Size> {
  var chances = List<Size>()
  for day in days {
    for answer in day.answers {
      if not pool.has(answer.verdict) { continue }
      board = day.board_at(answer)
      chances.push(count_gates(board, answer.flight, verdict) * certainty / pool.size_on(board))
    }
  }

  chances
}

// How many of the player's mistakes would be of this kind, on average, if they were blind guesses.
pub fn count_by_luck(days: [Day], verdict: Verdict) -> F64 {
  claim result >= 0.0

  F64(blind_chances(days, verdict, :wrong_gates).sum(chance => Int(chance))) / F64(certainty)
}

// Whether there are at least two standard deviations more of a kind than guessing would give.
fn beats_guessing(days: [Day], verdict: Verdict, pool: Pool) -> Bool {
  claim if result { answers_judged(days, verdict) > 0 }

  chances = blind_chances(days, verdict, pool)
  excess = i128(count(days, verdict)) * certainty - chances.sum(chance => Int(chance))
  variance = chances.sum(chance => i128(chance) * (certainty - chance))
  excess > 0 and excess * excess >= 4 * variance
}

// Someone who knows which gates are taken, and guesses among the rest, often lands on an old one.
fn stands_out(days: [Day], kind: Verdict) -> Bool {
  claim if result { answers_judged(days, kind) > 0 }

  beats_guessing(days, kind, :wrong_gates)
    and (kind != :outdated or beats_guessing(days, kind, :empty_gates))
}

// Whether outdated gates look like a habit beside the luck that's shown, and yet aren't called one.
pub fn empty_gates_could_explain(days: [Day]) -> Bool {
  claim if result {
    wrong_answers(days) >= 3 and answers_judged(days, :outdated) > 0
  }

  // It never takes back a "Yes".
  claim if result and diagnose(days) returns found { found != :tripped_by(:outdated) }

  mistake_count(days) >= fewest_telling_mistakes
    and beats_guessing(days, :outdated, :wrong_gates)
    and not beats_guessing(days, :outdated, :empty_gates)
}

// Outdated gates are tried first, since they're what the player came to find out about.
pub fn diagnose(days: [Day]) -> Diagnosis {
  claim (result == :flawless) == (wrong_answers(days) == 0)
  claim (result == :too_few_to_tell) == (1 <= wrong_answers(days) <= 2)

  // Nobody is told that they have a habit of a mistake that they never made.
  claim if result is :tripped_by(kind) { kind != :right and answers_judged(days, kind) > 0 }

  if mistake_count(days) == 0 { return :flawless }
  if mistake_count(days) < fewest_telling_mistakes { return :too_few_to_tell }
  :tripped_by(mistakes.first_where(kind => stands_out(days, kind)) else return :no_pattern)
}
