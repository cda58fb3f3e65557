// The sentences that tell the player what has happened.
import ./board { Announcement, gate_name }
import ./cast { Traveler }

pub table kind_of(announcement: Announcement) -> Str {
  :move(_, _)     => "New gate"
  :swap(_, _)     => "Swap"
  :takeover(_, _) => "Takeover"
}

pub fn announced(announcement: Announcement, group: [Traveler]) -> Text {
  match announcement {
    :move(flight, gate) => "{group[flight].city} now leaves from gate {gate_name(gate)}."
    :swap(first, second) => "{group[first].city} and {group[second].city} swap gates."
    :takeover(flight, leaver) => {
      "{group[flight].city} takes the gate that {group[leaver].city} just left."
    }
  }
}
