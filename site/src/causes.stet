// Sorts the questions by the kind of announcement that last moved their flight.
import ./board { Announcement }
import ./day { Answer, Day }

pub table Cause | label: Str {
  new_gate      | "New gate"
  swap          | "Swap"
  takeover      | "Takeover"
}

pub table cause_of(announcement: Announcement) -> Cause {
  :move(_, _)     => :new_gate
  :swap(_, _)     => :swap
  :takeover(_, _) => :takeover
}

pub data Question { cause: Cause, is_wrong: Bool }

pub fn questions_in(days: [Day]) -> List<Question> {
  claim result.size == days.sum(day => Int(day.answers.size))
  claim result.count(question => question.is_wrong)
    == days.sum(day => Int(day.answers.count(answer => answer.verdict != :right)))

  var questions = List<Question>()
  for day in days {
    for answer in day.answers {
      questions.push(Question {
        cause: last_cause(day, answer),
        is_wrong: answer.verdict != :right,
      })
    }
  }

  questions
}

fn last_cause(day: Day, answer: Answer) -> Cause {
  for beat in reverse day.script.beats[..answer.at] {
    if beat.cue is :announce(announcement) and beat.cue.moves(answer.flight) {
      return cause_of(announcement)
    }
  }

  panic("only a flight that has moved is asked about")
}

pub data Tally { asked: Int, wrong: Int }

pub fn tally(questions: [Question], cause: Cause) -> Tally {
  Tally {
    asked: questions.count(question => question.cause == cause),
    wrong: questions.count(question => question.cause == cause and question.is_wrong),
  }
}

// Each question goes to just one kind, and so does each wrong answer.
pub proof fn tallies_add_up(questions: [Question]) {
  spec (moves, swaps, takeovers) =
    (tally(questions, :new_gate), tally(questions, :swap), tally(questions, :takeover))
  claim moves.asked + swaps.asked + takeovers.asked == questions.size
  claim moves.wrong + swaps.wrong + takeovers.wrong
    == questions.count(question => question.is_wrong)
}

// The nearest whole percent. A half rounds up.
pub fn Tally.percent_wrong(self) -> Int? {
  claim (result is none) == (@asked <= 0)
  claim if result is some(percent) and @wrong >= 0 {
    -@asked < 2 * (percent * @asked - 100 * @wrong) <= @asked
  }

  if @asked <= 0 { return none }
  (200 * @wrong + @asked) / (2 * @asked)
}
