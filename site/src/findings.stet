// What the closing report says about the days that were played.
import ./board { gate_count }
import ./day { Day, flights_earned, is_right, wrong_answers_add_up }
import ./verdict { Verdict, count_gates, mistakes }

// Fewer than this say nothing about a habit.
pub const fewest_telling_mistakes = 3

const wrong_gate_count = gate_count - 1

pub type Diagnosis = flawless | too_few_to_tell | tripped_by(Verdict) | no_pattern

pub fn answer_count(days: [Day]) -> Int {
  claim if days.all(day => day.is_over()) {
    result == days.sum(day => Int(day.script.question_count()))
  }

  days.sum(day => Int(day.answers.size))
}

pub fn count(days: [Day], verdict: Verdict) -> Int {
  claim result == answers_judged(days, verdict)

  days.sum(day => Int(day.count(verdict)))
}

pub fn mistake_count(days: [Day]) -> Int {
  claim result == wrong_answers(days)

  // The kinds that the report lists account for each wrong answer, just once.
  claim result == mistakes.sum(kind => answers_judged(days, kind))

  proof verdicts_add_up(days)
  answer_count(days) - count(days, :right)
}

spec fn answers_judged(days: [Day], verdict: Verdict) -> Int {
  days.sum(day => Int(day.answers.count(answer => answer.verdict == verdict)))
}

spec fn wrong_answers(days: [Day]) -> Int {
  days.sum(day => Int(day.answers.count(answer => not is_right(day.script, answer))))
}

proof fn verdicts_add_up(days: [Day]) {
  claim wrong_answers(days) == days.sum(day => Int(day.answers.size)) - answers_judged(days, :right)
  claim wrong_answers(days)
    == answers_judged(days, :outdated)
      + answers_judged(days, :borrowed)
      + answers_judged(days, :invented)

  if days.last() is some(day) {
    verdicts_add_up(days[..days.size - 1])
    wrong_answers_add_up(day)
  }
}

// The most flights that any one day counts for.
pub fn capacity(days: [Day]) -> Size? {
  claim (result is none) == days.all(day => not day.was_kept_current())
  claim if result is some(flights) {
    (any day in days { day.was_kept_current() and flights_earned(day) == flights })
      and every day in days {
        if day.was_kept_current() { flights_earned(day) <= flights }
      }
  }

  var largest: Size? = none
  for day in days {
    if day.flights_kept() is some(flights) { largest = max(flights, largest else 0) }
  }

  largest
}

// For each wrong answer, the chance that a wrong gate picked blindly would have got this verdict.
// Counts alone would mislead, since a flight has few old gates and there are many to invent.
fn blind_chances(days: [Day], verdict: Verdict) -> List<F64> {
  claim every chance in result { chance >= 0.0 }

  var chances = List<F64>()
  for day in days {
    invariant every chance in chances { chance >= 0.0 }

    for answer in day.answers {
      if answer.verdict == :right { continue }
      gates = count_gates(day.board_at(answer), answer.flight, verdict)
      chances.push(F64(gates) / F64(wrong_gate_count))
    }
  }

  chances
}

// How many of the player's mistakes would be of this kind, on average, if they were blind guesses.
pub fn count_by_luck(days: [Day], verdict: Verdict) -> F64 {
  claim result >= 0.0

  blind_chances(days, verdict).sum()
}

// A kind stands out if there are at least two standard deviations more of it than luck would give.
fn stands_out(days: [Day], verdict: Verdict) -> Bool {
  claim if result { answers_judged(days, verdict) > 0 }

  excess = F64(count(days, verdict)) - count_by_luck(days, verdict)
  variance = blind_chances(days, verdict).sum(chance => chance * (1.0 - chance))
  excess > 0.0 and excess >= 2.0 * variance.sqrt()
}

// Outdated gates are tried first, since they're what the player came to find out about.
pub fn diagnose(days: [Day]) -> Diagnosis {
  claim (result == :flawless) == (wrong_answers(days) == 0)
  claim (result == :too_few_to_tell) == (1 <= wrong_answers(days) <= 2)

  // Nobody is told that they have a habit of a mistake that they never made.
  claim if result is :tripped_by(kind) { kind != :right and answers_judged(days, kind) > 0 }

  if mistake_count(days) == 0 { return :flawless }
  if mistake_count(days) < fewest_telling_mistakes { return :too_few_to_tell }
  :tripped_by(mistakes.first_where(kind => stands_out(days, kind)) else return :no_pattern)
}
