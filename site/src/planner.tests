import ./script { Cue }

fn cues_of(size: GroupSize, seed: Int) -> List<Cue> {
  var rng = random.new(seed)
  plan_day(size, edit rng).beats.map(beat => beat.cue)
}

fn cues_of_many_days(size: GroupSize) -> List<Cue> {
  var cues = List<Cue>()
  for seed in 0..100 { cues.append(cues_of(size, seed)) }
  cues
}

test "a day has its share of questions, and ends on one" (size: GroupSize, seed: Int) {
  cues = cues_of(size, seed)
  expect cues.count(cue => cue is :ask(_)) == [4, 5, 6, 7, 8, 9, 10][size - 2]
  expect cues.last() is some(:ask(_))
}

test "nobody asks twice running, or again before their flight moves" (size: GroupSize, seed: Int) {
  var has_news = List.filled(size, false), last_asker: Flight? = none
  for cue in cues_of(size, seed) {
    for flight in 0..size {
      if cue.moves(flight) { has_news[flight] = true }
    }

    if cue is :ask(asker) {
      expect has_news[asker] and last_asker != asker
      has_news[asker] = false
      last_asker = asker
    }
  }
}

test "a takeover comes straight after its gate was left" (size: GroupSize, seed: Int) {
  cues = cues_of(size, seed)
  for at, cue in cues {
    if cue is :announce(:takeover(_, leaver)) { expect cues[at - 1].moves(leaver) }
  }
}

test "every kind of announcement is common" {
  for size in smallest_group..=largest_group {
    cues = cues_of_many_days(size)
    changes = cues.count(cue => cue is :announce(_))
    expect cues.count(cue => cue is :announce(:move(_, _))) * 10 > changes
    expect cues.count(cue => cue is :announce(:swap(_, _))) * 10 > changes
    expect cues.count(cue => cue is :announce(:takeover(_, _))) * 10 > changes
  }
}

test "remembering just the latest announcement hardly ever helps" {
  for size in smallest_group..=largest_group {
    cues = cues_of_many_days(size)
    var giveaways = 0
    for at, cue in cues {
      if cue is :ask(asker) and cues[at - 1].moves(asker) { giveaways += 1 }
    }

    expect giveaways * 50 < cues.count(cue => cue is :ask(_))
  }
}

test "no flight can be ignored, since each asks about as often" {
  cues = cues_of_many_days(5)
  for flight in 0..5 { expect 115 < cues.count(cue => cue == :ask(flight)) < 165 }
}

test "any traveler may ask at any turn, and any may ask again" {
  size = GroupSize(each(smallest_group..=largest_group))
  var turns = Set<(Int, Cue)>(), repeaters = Set<Cue>()
  for seed in 0..100 {
    questions = cues_of(size, seed).filter(cue => cue is :ask(_))
    for turn, question in questions {
      turns.add((turn, question))
      if questions[..turn].has(question) { repeaters.add(question) }
    }
  }

  expect turns.size == size * (size + 2) and repeaters.size == size
}
