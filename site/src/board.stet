// Where each flight is, and what an announcement does to that.
import json { Json }

pub const gate_count = 12
pub const gates_per_side = 6

pub type Gate = Int where 0 <= it < gate_count

// A flight is known by its position on the board.
pub type Flight = Size

// A swap and a takeover name no gate, so the player has to work it out from earlier announcements.
pub type Announcement =
  | move(flight: Flight, gate: Gate)
  | swap(first: Flight, second: Flight)
  | takeover(flight: Flight, leaver: Flight)

pub Announcement is Json

// One flight's gate, and those that it has left, oldest first.
pub data Track { gate: Gate, former: List<Gate> = [] }

// `leaver` is the flight whose gate the latest announcement left empty, if it left one empty.
pub type Board { pub readonly tracks: List<Track>, pub readonly leaver: Flight? = none }
  // Each flight has exactly one gate, and no two share one.
  claim are_apart(@tracks)

fn are_apart(tracks: [Track]) -> Bool {
  claim result == every later in 0..tracks.size {
    every earlier in 0..later { tracks[earlier].gate != tracks[later].gate }
  }

  for later, track in tracks {
    if tracks[..later].any(earlier => earlier.gate == track.gate) { return false }
  }

  true
}

// Gives each flight its first gate. It returns none if two would share one.
pub fn Board.opening(gates: [Gate]) -> Board? {
  claim (result is none) == any i in 0..gates.size { gates[..i].has(gates[i]) }
  claim if result is some(board) { board.tracks == gates.map(gate => Track { gate }) }

  tracks = gates.map(gate => Track { gate })
  if not are_apart(tracks) { return none }
  Board { tracks }
}

pub fn Board.flight_count(self) -> Size { @tracks.size }

pub fn Board.gate_of(self, flight: Flight) -> Gate { @tracks[flight].gate }

pub fn Board.previous_gate_of(self, flight: Flight) -> Gate? { @tracks[flight].former.last() }

pub fn Board.flight_at(self, gate: Gate) -> Flight? {
  @tracks.find_where(track => track.gate == gate)
}

pub fn Board.is_empty_at(self, gate: Gate) -> Bool { @tracks.all(track => track.gate != gate) }

// Whether this announcement would make sense next.
pub fn Board.allows(self, announcement: Announcement) -> Bool {
  count = @flight_count()
  match announcement {
    :move(flight, gate) => flight < count and @is_empty_at(gate)
    :swap(first, second) => first < count and second < count and first != second
    :takeover(flight, leaver) => {
      flight < count and flight != leaver and @leaver == leaver and @has_empty_previous_gate(leaver)
    }
  }
}

// Whether this flight has moved, and nobody is at the gate that it last left.
pub fn Board.has_empty_previous_gate(self, flight: Flight) -> Bool {
  claim result
    == (flight < @tracks.size
      and @tracks[flight].former.last() is some(previous)
      and every track in @tracks { track.gate != previous })

  flight < @flight_count() and @previous_gate_of(flight) is some(gate) and @is_empty_at(gate)
}

// The gate that a listener would work out for a flight, from what the announcement says.
spec fn announced_gate(before: Board, announcement: Announcement, flight: Flight) -> Gate? {
  match announcement {
    :move(named, gate) if flight == named => gate
    :swap(first, second) if flight == first => before.tracks[second].gate
    :swap(first, second) if flight == second => before.tracks[first].gate
    :takeover(named, leaver) if flight == named => before.tracks[leaver].former.last()
    else => none
  }
}

// A swap leaves no gate empty.
spec fn leaver_in(announcement: Announcement) -> Flight? {
  match announcement {
    :move(flight, _) | :takeover(flight, _) => flight
    :swap(_, _) => none
  }
}

// An announcement changes the flights that it sends somewhere, and no others.
pub spec fn follows(before: Board, announcement: Announcement, after: Board) -> Bool {
  before.allows(announcement)
    and after.tracks.size == before.tracks.size
    and after.leaver == leaver_in(announcement)
    and every flight, track in before.tracks {
      match announced_gate(before, announcement, flight) {
        some(gate) => gate != track.gate
          and after.tracks[flight].gate == gate
          and after.tracks[flight].former == track.former + [track.gate]
        none => after.tracks[flight] == track
      }
    }
}

pub fn Board.after(self, announcement: Announcement) -> Board {
  proved require @allows(announcement)
  claim follows(self, announcement, result)

  var tracks = @tracks
  match announcement {
    :move(flight, gate) => {
      tracks[flight].go_to(gate)
      Board { tracks, leaver: flight }
    }
    :swap(first, second) => {
      tracks[first].go_to(@gate_of(second))
      tracks[second].go_to(@gate_of(first))
      Board { tracks }
    }
    :takeover(flight, leaver) => {
      tracks[flight].go_to(@previous_gate_of(leaver) else never)
      Board { tracks, leaver: flight }
    }
  }
}

fn Track.go_to(edit self, gate: Gate) {
  @former.push(@gate)
  @gate = gate
}

// The gates are A1 to A6 along one side of the hall, and B1 to B6 along the other.
pub fn gate_name(gate: Gate) -> Text {
  "{if gate < gates_per_side { "A" } else { "B" }}{gate % gates_per_side + 1}"
}
