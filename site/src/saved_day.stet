// A finished day as it's saved. It has no seed, so it doesn't depend on how days are drawn.
import json { Json }
import ./board { Board, Gate }
import ./day { Day }
import ./script { Cue, Script }

// `gates` are those of the opening board, and `cues` are all that came after it.
pub data SavedDay { gates: List<Gate>, cues: List<Cue>, choices: List<Gate> }
pub SavedDay is Json

pub fn SavedDay.new(day: Day) -> SavedDay {
  claim describes(result, day)

  SavedDay {
    gates: day.script.beats[0].board.tracks.map(track => track.gate),
    cues: day.script.beats[1..].map(beat => beat.cue),
    choices: day.answers.map(answer => answer.chosen),
  }
}

// It has just what the day announced and asked, and what the player answered.
pub spec fn describes(saved: SavedDay, day: Day) -> Bool {
  describes_script(saved, day.script) and saved.choices == day.answers.map(answer => answer.chosen)
}

spec fn describes_script(saved: SavedDay, script: Script) -> Bool {
  saved.gates == script.beats[0].board.tracks.map(track => track.gate)
    and saved.cues == script.beats[1..].map(beat => beat.cue)
}

// Plays the day again under the game's own rules. It returns none if they refuse any of it, or if
// the choices don't go one to a question.
pub fn SavedDay.replay(self) -> Day? {
  claim if result is some(day) { day.is_over() and describes(self, day) }

  // A finished day always comes back, with the same boards, answers and verdicts.
  claim every played: Day {
    if played.is_over() and describes(self, played) { result == played }
  }

  var day = Day(try @script())
  for at in 0..@cues.size {
    invariant describes_script(self, day.script)
      and day.at == at
      and day.scene() is not :question(_)
    invariant day.answers.size <= @choices.size
    invariant day.answers.map(answer => answer.chosen) == @choices[..day.answers.size]
    invariant every played: Day {
      if played.is_over() and describes(self, played) {
        day.script == played.script
          and day.answers == played.answers[..day.answers.size]
          and every later in day.answers.size..played.answers.size { played.answers[later].at > at }
      }
    }

    day.step()
    if day.scene() is :question(_) { _ = day.direct_to(try @choices.get(day.answers.size)) }
  }

  if day.answers.size < @choices.size { return none }
  day
}

fn SavedDay.script(self) -> Script? {
  claim if result is some(script) { describes_script(self, script) }
  claim every shown: Script {
    if describes_script(self, shown) { result == shown }
  }

  var script = Script(try Board.opening(@gates))
  for at, cue in @cues {
    invariant script.beats.size == at + 1
    invariant @gates == script.beats[0].board.tracks.map(track => track.gate)
    invariant @cues[..at] == script.beats[1..].map(beat => beat.cue)
    invariant every shown: Script {
      if describes_script(self, shown) { script.beats == shown.beats[..=at] }
    }

    is_allowed = match cue {
      :opening => false
      :announce(announcement) => script.announce(announcement)
      :ask(flight) => script.ask(flight)
    }

    if not is_allowed { return none }
  }

  script
}
