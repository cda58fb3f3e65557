// Judges the gate that the player chose.
import ./board { Board, Flight, Gate, gate_count }

pub table Verdict | label: Str            | plural: Str {
  right           | "Right"               | "Right gates"
  outdated        | "Outdated gate"       | "Outdated gates"
  borrowed        | "Someone else's gate" | "Other people's gates"
  invented        | "Invention"           | "Inventions"
}

pub const mistakes: List<Verdict> = [:outdated, :borrowed, :invented]

// A gate that the flight left several moves ago may have been taken since. It then counts as
// someone else's.
pub fn judge(board: Board, flight: Flight, chosen: Gate) -> Verdict {
  require flight < board.tracks.size
  spec track = board.tracks[flight]
  spec is_someone_elses = any other, theirs in board.tracks {
    other != flight and theirs.gate == chosen
  }

  claim (result == :right) == (chosen == track.gate)
  claim (result == :borrowed) == is_someone_elses
  claim (result == :outdated) == (track.former.has(chosen) and board.is_empty_at(chosen))
  claim (result == :invented) == (not track.former.has(chosen) and board.is_empty_at(chosen))

  // At a fair question, the previous gate is never taken for another kind of mistake.
  claim if board.has_empty_previous_gate(flight) and track.former.last() == chosen {
    result == :outdated
  }

  match board.flight_at(chosen) {
    some(holder) if holder == flight => :right
    some(_) => :borrowed
    none if board.tracks[flight].former.has(chosen) => :outdated
    none => :invented
  }
}

// How many of the gates would get this verdict.
pub fn count_gates(board: Board, flight: Flight, verdict: Verdict) -> Int {
  require flight < board.tracks.size
  claim result == range_list(0, 12).count(gate => judge(board, flight, gate) == verdict)

  var count = 0
  for gate in 0..gate_count {
    if judge(board, flight, gate) == verdict { count += 1 }
  }

  count
}
