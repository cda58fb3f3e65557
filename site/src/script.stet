// All that the player is shown in one day, in order. A Script can't hold an announcement that makes
// no sense or a question that's unfair, whatever the planner proposes.
import json { Json }
import ./board { Announcement, Board, Flight, follows }

pub type Cue = opening | announce(Announcement) | ask(Flight)
pub Cue is Json

// One thing that's shown, and how the board stands once it has been.
pub data Beat { cue: Cue, board: Board }

pub type Script { pub readonly beats: List<Beat> }
  claim @beats.size > 0 and @beats[0].cue == :opening
  claim @beats[0].board.leaver is none
  claim every track in @beats[0].board.tracks { track.former.is_empty() }
  claim every beat in @beats { beat.board.tracks.size == @beats[0].board.tracks.size }
  claim every at in 1..@beats.size { can_come_after(@beats[at - 1].board, @beats[at]) }
  claim every at in 1..@beats.size {
    if @beats[at].cue is :announce(:takeover(flight, leaver)) {
      takes_gate_just_left(@beats, at, flight, leaver)
    }
  }

// Only an announcement changes the board, and a question is only about a flight whose previous gate
// is nobody's current gate.
spec fn can_come_after(before: Board, beat: Beat) -> Bool {
  match beat.cue {
    :opening => false
    :announce(announcement) => follows(before, announcement, beat.board)
    :ask(flight) => beat.board == before and before.has_empty_previous_gate(flight)
  }
}

// A player who reads "the gate that the leaver just left" can only mean one gate: the beat before
// was an announcement that moved the leaver, and the flight gets the gate that it had until then.
spec fn takes_gate_just_left(beats: [Beat], at: Int, flight: Flight, leaver: Flight) -> Bool {
  at >= 2
    and beats[at - 1].cue is :announce(_)
    and beats[at - 1].board.tracks[leaver].gate != beats[at - 2].board.tracks[leaver].gate
    and beats[at].board.tracks[flight].gate == beats[at - 2].board.tracks[leaver].gate
}

pub fn Script.new(opening: Board) -> Script {
  require opening.leaver is none and opening.tracks.all(track => track.former.is_empty())

  Script { beats: [Beat { cue: :opening, board: opening }] }
}

pub fn Script.latest(self) -> read Beat { @beats[@beats.size - 1] }

// Returns false, and adds nothing, if the board doesn't allow the announcement, or if it's a
// takeover straight after a question, when no gate has "just" been left.
pub fn Script.announce(edit self, announcement: Announcement) -> Bool {
  spec is_late = announcement is :takeover(_, _) and old @latest().cue is :ask(_)
  claim result == (old @latest().board.allows(announcement) and not is_late)
  claim if not result { identical(self, old self) }
  claim if result {
    @beats == old @beats + [@latest()] and @latest().cue == :announce(announcement)
  }

  claim @question_count() == old @question_count()

  if not @latest().board.allows(announcement) { return false }
  if announcement is :takeover(_, _) and @latest().cue is :ask(_) { return false }
  @beats.push(Beat { cue: :announce(announcement), board: @latest().board.after(announcement) })
  true
}

// Returns false, and adds nothing, if the question wouldn't be fair.
pub fn Script.ask(edit self, flight: Flight) -> Bool {
  claim result == old @latest().board.has_empty_previous_gate(flight)
  claim if not result { identical(self, old self) }
  claim if result {
    @beats == old @beats + [@latest()] and @latest().cue == :ask(flight)
  }

  claim @question_count() == old @question_count() + Int(result)

  if not @latest().board.has_empty_previous_gate(flight) { return false }
  @beats.push(Beat { cue: :ask(flight), board: @latest().board })
  true
}

pub fn Script.cut_back_to(edit self, size: Size) {
  require size > 0

  @beats.truncate(size)
}

pub fn Script.question_count(self) -> Size { @beats.count(beat => beat.cue is :ask(_)) }

// The flight that each question is about, in order.
pub spec fn askers_in(beats: [Beat]) -> [Flight] {
  beats.flat_map(beat => if beat.cue is :ask(flight) { [flight] } else { [] })
}

pub proof fn askers_have_asked(beats: [Beat]) {
  claim every flight in askers_in(beats) {
    any beat in beats { beat.cue == :ask(flight) }
  }

  if beats.size > 0 { askers_have_asked(beats[..beats.size - 1]) }
}

// Whether the cue is an announcement that sends this flight somewhere.
pub fn Cue.moves(self, flight: Flight) -> Bool {
  match self {
    :announce(:move(named, _)) | :announce(:takeover(named, _)) => named == flight
    :announce(:swap(first, second)) => first == flight or second == flight
    :opening | :ask(_) => false
  }
}
