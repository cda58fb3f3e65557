// Makes up a day's script. Keeping it fair is Script's job, and this file's is to make it a good
// test of memory.
import random { Rng }
import ./board { Announcement, Board, Flight, Gate, gate_count }
import ./script { Script, askers_in }

pub const smallest_group = 2
pub const largest_group = 8

pub type GroupSize = Int where smallest_group <= it <= largest_group

const drafts_per_question = 60

// Anyone may ask again, so a flight can't be forgotten once it has been asked about.
const extra_questions = 2

// A day that left a traveler out would count as kept even if the player had forgotten their flight.
// The evening follows the last answer, so a day has to end on a question.
pub spec fn is_full_day(script: Script, size: Int) -> Bool {
  script.beats[0].board.tracks.size == size
    and script.question_count() == size + 2
    and is_full_turn(askers_in(script.beats), size)
    and script.latest().cue is :ask(_)
}

// Everyone asks, and nobody twice running.
spec fn is_full_turn(askers: [Flight], size: Int) -> Bool {
  (every flight in 0..size { askers.has(flight) })
    and every at in 1..askers.size { askers[at] != askers[at - 1] }
}

// Checks a script that didn't come from the planner.
pub fn has_every_question(script: Script) -> Bool {
  claim result == is_full_day(script, script.beats[0].board.tracks.size)

  size = script.beats[0].board.flight_count()
  var askers = List<Flight>()
  for at, beat in script.beats {
    invariant askers == askers_in(script.beats[..at])

    if beat.cue is :ask(flight) { askers.push(flight) }
  }

  for flight in 0..size {
    if not askers.has(flight) { return false }
  }

  script.question_count() == size + extra_questions
    and not has_repeat(askers)
    and script.latest().cue is :ask(_)
}

pub fn plan_day(size: GroupSize, edit rng: Rng) -> Script {
  claim is_full_day(result, size)

  opening = Board.opening(rng.sample(every_gate(), size)) else panic("a sample has no repeats")
  askers = draw_askers(size, edit rng)
  var script = Script(opening)
  for question, asker in askers {
    invariant script.beats[0].board.tracks.size == size and script.question_count() == question
    invariant askers_in(script.beats) == askers[..question]

    // The first run is longer, to stir the whole group before anyone asks.
    changes = if question == 0 { max(size, 3) } else { rng.between(2, 4) }
    add_question(edit script, asker, changes, edit rng)
  }

  script
}

fn draw_askers(size: GroupSize, edit rng: Rng) -> List<Flight> {
  claim result.size == size + 2 and is_full_turn(result, size)

  everyone = List.filled_by(size, flight => Flight(flight))
  loop {
    // The extras are drawn again too, since in a group of 2, some have no order that would do.
    var askers = everyone + List.filled_by(extra_questions, _ => Flight(rng.below(size)))
    rng.shuffle(edit askers)
    if not has_repeat(askers) { return askers }
  }
}

fn has_repeat(askers: [Flight]) -> Bool {
  claim result == any at in 1..askers.size { askers[at] == askers[at - 1] }

  for at in 1..askers.size {
    if askers[at] == askers[at - 1] { return true }
  }

  false
}

// The asker is chosen first and the changes are drafted to suit, since choosing among whoever could
// fairly ask would favor the flights that have just moved.
fn add_question(edit script: Script, asker: Flight, changes: Int, edit rng: Rng) {
  claim script.beats[0] == old script.beats[0] and script.latest().cue == :ask(asker)
  claim script.question_count() == old script.question_count() + 1
  claim askers_in(script.beats) == askers_in(old script.beats) + [asker]

  settled = script.beats.size
  for _ in 0..drafts_per_question {
    invariant script.beats == old script.beats

    for _ in 0..changes {
      invariant script.beats.size >= settled and script.beats[..settled] == old script.beats
      invariant script.question_count() == old script.question_count()
      invariant askers_in(script.beats) == askers_in(old script.beats)

      add(edit script, random_change(script, edit rng))
    }

    if is_worth_asking(script, asker) and script.ask(asker) { return }
    script.cut_back_to(settled)
  }

  add(edit script, random_move(script.latest().board, asker, edit rng))
  if not script.ask(asker) { panic("a gate that has just been left is empty") }
}

fn add(edit script: Script, announcement: Announcement) {
  if not script.announce(announcement) { panic("the planner proposed an impossible change") }
}

// The flight has to have moved since its gate was last given away by a question, but not in the
// announcement that has only just gone.
fn is_worth_asking(script: Script, asker: Flight) -> Bool {
  last_asked = script.beats.find_last_where(beat => beat.cue == :ask(asker)) else 0
  script.beats[last_asked..].any(beat => beat.cue.moves(asker))
    and not script.latest().cue.moves(asker)
}

fn random_change(script: Script, edit rng: Rng) -> Announcement {
  latest = script.latest()
  size = latest.board.flight_count()

  // After a question, a gate is no longer one that has "just" been left.
  if latest.cue is :announce(_) and latest.board.leaver is some(leaver) and rng.chance(0.6) {
    return :takeover(another_flight(leaver, size, edit rng), leaver)
  }

  // Two swaps running could look like one announcement.
  flight = rng.below(size)
  if latest.cue is not :announce(:swap(_, _)) and rng.chance(0.4) {
    return :swap(flight, another_flight(flight, size, edit rng))
  }

  random_move(latest.board, flight, edit rng)
}

fn random_move(board: Board, flight: Flight, edit rng: Rng) -> Announcement {
  empty_gates = every_gate().filter(gate => board.is_empty_at(gate))
  :move(flight, rng.choice(empty_gates) else panic("there are more gates than flights"))
}

fn another_flight(flight: Flight, size: Size, edit rng: Rng) -> Flight {
  (flight + rng.between(1, size - 1)) % size
}

fn every_gate() -> List<Gate> { List.filled_by(gate_count, gate => Gate(gate)) }
