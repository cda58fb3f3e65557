// Plays through a script one beat at a time, and keeps the player's answers.
import ./board { Announcement, Board, Flight, Gate }
import ./script { Beat, Script, askers_have_asked, askers_in }
import ./verdict { Verdict, judge }

// `at` is the question's position in the script.
pub data Answer { at: Size, flight: Flight, chosen: Gate, verdict: Verdict }

// What the screen has to show now.
pub type Scene = opening | announcement(Announcement) | question(Flight) | outcome(Answer)

// `at` is the position of the beat that's showing. The script is shared, since the logbook copies
// thousands of days.
pub type Day {
  pub readonly script: Frozen<Script>,
  pub readonly at: Size = 0,
  pub readonly answers: List<Answer> = [],
}
  claim @at < @script.beats.size
  // Each answer is judged by the board as it stood when its question was shown.
  claim every answer in @answers {
    answer.at <= @at and is_answer_to(answer, @script.beats[answer.at])
  }
  // No question is answered twice.
  claim every later in 0..@answers.size {
    every earlier in 0..later { @answers[earlier].at < @answers[later].at }
  }
  // Each question that has been passed has an answer.
  claim every at in 0..@at {
    if @script.beats[at].cue is :ask(_) {
      any answer in @answers { answer.at == at }
    }
  }
  claim @answers.size
    == @script.beats[..@at].count(beat => beat.cue is :ask(_)) + Int(@answers.last()?.at == @at)
  // No beat is skipped or gone back to, and no answer is changed.
  claim every method {
    identical(@script, old @script)
      and old @at <= @at <= old @at + 1
      and @answers.size >= old @answers.size
      and @answers[..old @answers.size] == old @answers
  }

spec fn is_answer_to(answer: Answer, beat: Beat) -> Bool {
  beat.cue == :ask(answer.flight)
    and answer.flight < beat.board.tracks.size
    and answer.verdict == judge(beat.board, answer.flight, answer.chosen)
}

pub fn Day.new(take script: Script) -> Day {
  claim result.at == 0 and result.answers.is_empty()

  Day { script: Frozen.of(script) }
}

pub fn Day.board(self) -> read Board { @script.beats[@at].board }

pub fn Day.group_size(self) -> Size { @board().flight_count() }

pub fn Day.scene(self) -> Scene {
  spec cue = @script.beats[@at].cue
  claim if cue is :announce(announcement) { result == :announcement(announcement) }
  claim if result is :question(flight) { @board().has_empty_previous_gate(flight) }
  claim (result is :question(_)) == (cue is :ask(_) and @answers.all(answer => answer.at != @at))

  match @script.beats[@at].cue {
    :opening => :opening
    :announce(announcement) => :announcement(announcement)
    :ask(_) if @answers.last() is some(answer) and answer.at == @at => :outcome(answer)
    :ask(flight) => :question(flight)
  }
}

// Goes on to the very next beat, so that none is skipped. It does nothing while a question is
// waiting, or at the last beat.
pub fn Day.step(edit self) {
  spec is_held = old @scene() is :question(_) or old @at + 1 == old @script.beats.size
  claim @at == old @at + (if is_held { 0 } else { 1 })
  claim identical(self, Day { ..old self, at: @at })

  if @scene() is not :question(_) and not @is_at_last_beat() { @at += 1 }
}

// Sends whoever is asking to a gate. It returns none, and does nothing, if nobody is.
pub fn Day.direct_to(edit self, chosen: Gate) -> Verdict? {
  claim (result is not none) == (old @scene() is :question(_))
  claim if result is some(verdict) {
    @scene() is :outcome(answer)
      and answer.chosen == chosen
      and answer.verdict == verdict
      and @answers == old @answers + [answer]
  } else {
    @answers == old @answers
  }

  claim identical(@script, old @script) and @at == old @at

  :question(flight) = @scene() else return none
  verdict = judge(@board(), flight, chosen)
  @answers.push(Answer { at: @at, flight, chosen, verdict })
  verdict
}

pub fn Day.is_at_last_beat(self) -> Bool { @at + 1 == @script.beats.size }

pub fn Day.is_over(self) -> Bool {
  claim result == (@at + 1 == @script.beats.size and @answers.size == @script.question_count())

  @is_at_last_beat() and @scene() is not :question(_)
}

pub fn Day.board_at(self, answer: Answer) -> read Board { @script.beats[answer.at].board }

// How many announcements have been shown, counting the one that's showing.
pub fn Day.changes_shown(self) -> Size {
  @script.beats[..=@at].count(beat => beat.cue is :announce(_))
}

pub fn Day.count(self, verdict: Verdict) -> Size {
  @answers.count(answer => answer.verdict == verdict)
}

// The player has kept a group current if at most one of their answers was wrong.
pub fn Day.was_kept_current(self) -> Bool {
  claim result == (@is_over() and @answers.count(answer => not is_right(@script, answer)) <= 1)

  // Nobody gets there by leaving questions out. Of any two in the script, one was answered rightly.
  claim if result {
    every later in 0..@script.beats.size {
      every earlier in 0..later { not was_missed(self, earlier) or not was_missed(self, later) }
    }
  }

  proof wrong_answers_add_up(self)
  proof two_count_twice(@answers, answer => not is_right(@script, answer))
  @is_over() and @answers.size - @count(:right) <= 1
}

// How many flights the day counts for. One that was lost, or isn't over, counts for nothing.
pub fn Day.flights_kept(self) -> Size? {
  claim (result is none) == not @was_kept_current()
  claim if result is some(flights) { flights == flights_earned(self) }

  if not @was_kept_current() { return none }
  var kept = 0
  for flight in 0..@group_size() {
    if @answers.any(answer => answer.flight == flight) and not @was_sent_wrong(flight) { kept += 1 }
  }

  kept
}

// How many different travelers were sent to a wrong gate.
pub fn Day.flights_lost(self) -> Size {
  claim result == range_list(0, @group_size()).count(flight => was_lost(self, flight))

  var lost = 0
  for flight in 0..@group_size() {
    if @was_sent_wrong(flight) { lost += 1 }
  }

  lost
}

fn Day.was_sent_wrong(self, flight: Flight) -> Bool {
  @answers.any(answer => answer.flight == flight and answer.verdict != :right)
}

// This goes by the gate that was chosen, and not by the verdict that it was given.
pub spec fn is_right(script: Script, answer: Answer) -> Bool {
  script.beats.get(answer.at) is some(beat)
    and beat.board.tracks.get(answer.flight) is some(track)
    and track.gate == answer.chosen
}

// How many flights were asked about, and never had their traveler sent to a wrong gate.
pub spec fn flights_earned(day: Day) -> Int {
  range_list(0, day.group_size())
    .count(flight => was_asked(day, flight) and not was_lost(day, flight))
}

spec fn was_asked(day: Day, flight: Int) -> Bool {
  any answer in day.answers { answer.flight == flight }
}

spec fn was_lost(day: Day, flight: Int) -> Bool {
  any answer in day.answers { answer.flight == flight and not is_right(day.script, answer) }
}

// Whether this beat is a question that has no right answer.
spec fn was_missed(day: Day, at: Int) -> Bool {
  day.script.beats[at].cue is :ask(_)
    and not any answer in day.answers { answer.at == at and is_right(day.script, answer) }
}

pub proof fn kept_day_counts_its_group(day: Day) {
  require day.was_kept_current()
  require every flight in 0..day.group_size() { askers_in(day.script.beats).has(flight) }
  claim flights_earned(day) == day.group_size() - (day.answers.size - day.count(:right))

  spec flights = range_list(0, day.group_size())
  askers_have_asked(day.script.beats)
  prove every flight in 0..day.group_size() { was_asked(day, flight) }
  wrong_answers_add_up(day)
  two_count_twice(day.answers, answer => not is_right(day.script, answer))
  if day.answers.first_where(answer => not is_right(day.script, answer)) is some(slip) {
    count_differs_at(
      flights,
      slip.flight,
      flight => was_asked(day, flight) and not was_lost(day, flight),
      _ => true,
    )
  }
}

pub proof fn wrong_answers_add_up(day: Day) {
  spec wrong = day.answers.count(answer => not is_right(day.script, answer))
  claim wrong == day.answers.size - day.count(:right)
  claim wrong == day.count(:outdated) + day.count(:borrowed) + day.count(:invented)

  count_same(
    day.answers,
    answer => not is_right(day.script, answer),
    answer => answer.verdict != :right,
  )
  each_has_one_verdict(day.answers)
}

proof fn each_has_one_verdict(answers: [Answer]) {
  spec wrong = answers.count(answer => answer.verdict != :right)
  claim wrong == answers.size - answers.count(answer => answer.verdict == :right)
  claim wrong
    == answers.count(answer => answer.verdict == :outdated)
      + answers.count(answer => answer.verdict == :borrowed)
      + answers.count(answer => answer.verdict == :invented)
}

proof fn two_count_twice(answers: [Answer], f: fn(Answer) -> Bool) {
  claim every later in 0..answers.size {
    every earlier in 0..later {
      if f(answers[earlier]) and f(answers[later]) { answers.count(f) >= 2 }
    }
  }

  if answers.size > 0 { two_count_twice(answers[..answers.size - 1], f) }
}
