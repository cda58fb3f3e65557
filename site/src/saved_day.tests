import ./planner { GroupSize }
import ./week { Week }

test "any day reads back as it was played" (size: GroupSize, seed: Int, choices: [Gate; 10]) {
  var week = Week(size, seed)
  while not week.today.is_over() {
    week.step()
    _ = week.direct_to(choices[week.today.answers.size])
  }

  expect json.decode<SavedDay>(json.encode(SavedDay(week.today))).replay() == week.today
}

const sound_day = SavedDay {
  gates: [3, 7],
  cues: [:announce(:move(0, 5)), :announce(:takeover(1, 0)), :ask(1)],
  choices: [7],
}

test "an answer is judged afresh from what was announced" {
  expect sound_day.replay()?.count(:outdated) == 1
}

test "a day that breaks a rule isn't read" {
  moved = Cue.announce(:move(0, 5))
  broken = each(
    SavedDay { ..sound_day, gates: [3, 3] },
    SavedDay { ..sound_day, gates: [] },
    SavedDay { ..sound_day, choices: [] },
    SavedDay { ..sound_day, choices: [7, 7] },
    SavedDay { ..sound_day, cues: [:announce(:move(0, 7)), :ask(0)] },
    SavedDay { ..sound_day, cues: [:announce(:swap(0, 2)), :ask(0)] },
    SavedDay { ..sound_day, cues: [:announce(:takeover(1, 0)), :ask(1)] },
    SavedDay { ..sound_day, cues: [moved, :announce(:takeover(1, 0)), :ask(0)] },
    SavedDay { ..sound_day, cues: [moved, :ask(1)] },
    SavedDay { ..sound_day, cues: [moved, :ask(9)] },
    SavedDay { ..sound_day, cues: [:opening, moved, :ask(0)] },
  )
  expect broken.replay() is none
}
