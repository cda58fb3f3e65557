// The sentences that tell the player what has happened.
import ./advice { suggest }
import ./board { Announcement, Board, gate_name }
import ./cast { Traveler }
import ./causes { cause_of }
import ./day { Answer, Day }
import ./findings { Diagnosis }
import ./settings { Pace }
import ./verdict { Verdict }
import ./week { Week }

pub fn kind_of(announcement: Announcement) -> Text { cause_of(announcement).label }

pub fn announced(announcement: Announcement, group: [Traveler]) -> Text {
  match announcement {
    :move(flight, gate) => "{group[flight].city} now leaves from gate {gate_name(gate)}."
    :swap(first, second) => "{group[first].city} and {group[second].city} swap gates."
    :takeover(flight, leaver) => {
      "{group[flight].city} takes the gate that {group[leaver].city} just left."
    }
  }
}

// It doesn't say whose gate a borrowed one is, since that would give away a later answer.
pub fn explained(answer: Answer, board: Board, traveler: Traveler) -> Text {
  (city, chosen) = (traveler.city, gate_name(answer.chosen))
  right = gate_name(board.gate_of(answer.flight))
  match answer.verdict {
    :right => "{traveler.person.called} is in the right place. {city} is at {right}, for now."
    :outdated => "{city} used to be at {chosen}, but it's at {right} now."
    :borrowed => "Another flight has {chosen}. {city} is at {right}."
    :invented => "{city} was never at {chosen}, and nobody is there. It's at {right}."
  }
}

pub fn flights(count: Size) -> Text { count.with_noun("flight", "flights") }

pub fn evening(week: Week) -> Text {
  size = week.today.group_size()
  result = match week.today.flights_kept() {
    some(kept) if kept == size => "You kept {size} flights current."
    some(kept) => "You kept {kept} of {size} flights current."
    none => "{week.today.flights_lost()} of {size} flights got away from you."
  }

  if week.is_last_day() { return result }
  tomorrow = week.tomorrows_size()
  "{result} Tomorrow's group has {tomorrow}{if tomorrow == size { " again" } else { "" }}."
}

pub fn day_result(day: Day) -> Text {
  size = day.group_size()
  match day.flights_kept() {
    some(kept) if kept == size => "{size} flights, kept"
    some(kept) => "{kept} of {size} flights kept"
    none => "{size} flights, lost"
  }
}

pub fn score(days: [Day]) -> Text {
  "{findings.count(days, :right)} of {findings.answer_count(days)}"
}

// The report's number, as in "at least 4 flights". It's none if no day was kept.
pub fn number_kept(days: [Day]) -> Text? {
  best = try findings.capacity(days)
  is_limit_found = days.any(day => day.group_size() >= best and not day.was_kept_current())
  "{if is_limit_found { "" } else { "at least " }}{flights(best)}"
}

pub fn capacity(days: [Day]) -> Text {
  number = number_kept(days) else return "No group stayed current this time"
  "You can keep {number} current"
}

pub fn capacity_detail(days: [Day], pace: Pace) -> Text {
  if findings.capacity(days) is not none {
    return "That's the most travelers you never sent to a wrong gate, in a day with at most one "
      + "wrong answer."
  }

  lead = match suggest([:slower_pace, :smaller_group], days, pace) {
    some(easier) => "Try {easier}, and picture"
    none => "Picture"
  }

  "Every day had two or more wrong answers. {lead} each traveler standing at their gate."
}

pub table meaning(verdict: Verdict) -> Str {
  :right    => "The flight's current gate."
  :outdated => "Where the flight used to be."
  :borrowed => "Where another flight was just then."
  :invented => "Empty, and never this flight's."
}

pub table diagnosis(found: Diagnosis) -> Str {
  :flawless              => "Nothing tripped you."
  :too_few_to_tell       => "Too few slips to tell."
  :tripped_by(:outdated) => "Yes, they do."
  :tripped_by(:borrowed) => "No, it's mix-ups that do."
  :tripped_by(_)         => "No, you lose the gate altogether."
  :no_pattern            => "No clear sign of it."
}

pub fn diagnosis_detail(found: Diagnosis, days: [Day], advice_for: Pace?) -> Text {
  wrong = findings.mistake_count(days)
  match found {
    :flawless => {
      praise = "Every traveler got to the right gate."
      pace = advice_for else return praise
      harder = suggest([:larger_group, :quicker_pace], days, pace) else return praise
      "{praise} Try {harder}."
    }
    :too_few_to_tell => {
      "You gave only {wrong.with_noun("wrong answer", "wrong answers")}, and it takes at least "
        + "{findings.fewest_telling_mistakes} to show a habit."
    }
    :tripped_by(kind) => {
      "{kind.plural} were {findings.count(days, kind)} of your {wrong} wrong answers, where blind "
        + "guessing would give about {findings.count_by_luck(days, kind).to_fixed(1)}."
    }
    :no_pattern =>
      "No kind stands out among your {wrong} wrong answers by more than luck could explain."
  }
}
