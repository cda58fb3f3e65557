// What the closing report says about the days that were played.
import ./board { gate_count }
import ./day { Day }
import ./verdict { Verdict, count_gates, mistakes }

// Fewer than this say nothing about a habit.
pub const fewest_telling_mistakes = 3

const wrong_gate_count = gate_count - 1

pub type Diagnosis = flawless | too_few_to_tell | tripped_by(Verdict) | no_pattern

pub fn answer_count(days: [Day]) -> Int { days.sum(day => Int(day.answers.size)) }

pub fn count(days: [Day], verdict: Verdict) -> Int { days.sum(day => Int(day.count(verdict))) }

pub fn mistake_count(days: [Day]) -> Int { answer_count(days) - count(days, :right) }

// The largest group that the player kept current for a day.
pub fn capacity(days: [Day]) -> Size? {
  claim (result is none) == days.all(day => not day.was_kept_current())
  claim if result is some(size) {
    (any day in days { day.was_kept_current() and day.group_size() == size })
      and every day in days {
        if day.was_kept_current() { day.group_size() <= size }
      }
  }

  var largest: Size? = none
  for day in days {
    if day.was_kept_current() { largest = max(day.group_size(), largest else 0) }
  }

  largest
}

// For each wrong answer, the chance that a wrong gate picked blindly would have got this verdict.
// Counts alone would mislead, since a flight has few old gates and there are many to invent.
fn blind_chances(days: [Day], verdict: Verdict) -> List<F64> {
  var chances = List<F64>()
  for day in days {
    for answer in day.answers {
      if answer.verdict == :right { continue }
      gates = count_gates(day.board_at(answer), answer.flight, verdict)
      chances.push(F64(gates) / F64(wrong_gate_count))
    }
  }

  chances
}

// How many of the player's mistakes would be of this kind, on average, if they were blind guesses.
pub fn count_by_luck(days: [Day], verdict: Verdict) -> F64 { blind_chances(days, verdict).sum() }

// A kind stands out if there are at least two standard deviations more of it than luck would give.
fn stands_out(days: [Day], verdict: Verdict) -> Bool {
  excess = F64(count(days, verdict)) - count_by_luck(days, verdict)
  variance = blind_chances(days, verdict).sum(chance => chance * (1.0 - chance))
  excess > 0.0 and excess >= 2.0 * variance.sqrt()
}

// Outdated gates are tried first, since they're what the player came to find out about.
pub fn diagnose(days: [Day]) -> Diagnosis {
  if mistake_count(days) == 0 { return :flawless }
  if mistake_count(days) < fewest_telling_mistakes { return :too_few_to_tell }
  :tripped_by(mistakes.first_where(kind => stands_out(days, kind)) else return :no_pattern)
}
