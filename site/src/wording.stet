// The sentences that tell the player what has happened.
import ./board { Announcement, Board, gate_name }
import ./cast { Traveler }
import ./day { Answer }
import ./week { Week }

pub table kind_of(announcement: Announcement) -> Str {
  :move(_, _)     => "New gate"
  :swap(_, _)     => "Swap"
  :takeover(_, _) => "Takeover"
}

pub fn announced(announcement: Announcement, group: [Traveler]) -> Text {
  match announcement {
    :move(flight, gate) => "{group[flight].city} now leaves from gate {gate_name(gate)}."
    :swap(first, second) => "{group[first].city} and {group[second].city} swap gates."
    :takeover(flight, leaver) => {
      "{group[flight].city} takes the gate that {group[leaver].city} just left."
    }
  }
}

// It doesn't say whose gate a borrowed one is, since that would give away a later answer.
pub fn explained(answer: Answer, board: Board, traveler: Traveler) -> Text {
  (city, chosen) = (traveler.city, gate_name(answer.chosen))
  right = gate_name(board.gate_of(answer.flight))
  match answer.verdict {
    :right => "{traveler.person.called} is in the right place. {city} is at {right}, for now."
    :outdated => "{city} used to be at {chosen}, but it's at {right} now."
    :borrowed => "Another flight has {chosen}. {city} is at {right}."
    :invented => "{city} was never at {chosen}, and nobody is there. It's at {right}."
  }
}

pub fn evening(week: Week) -> Text {
  size = week.today.group_size()
  result = if week.today.was_kept_current() {
    "You kept {size} flights current."
  } else {
    "{size} flights got away from you."
  }

  if week.is_last_day() { return result }
  tomorrow = week.tomorrows_size()
  "{result} Tomorrow's group has {tomorrow}{if tomorrow == size { " again" } else { "" }}."
}
