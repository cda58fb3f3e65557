// A player for the page tests. It knows only what the sign has told it, and shares no code with the
// game, so it can only be right if every answer follows from what was shown.
import test_tabs { BrowserTab, becomes_true, css, open_tab, wait }

// The kind of answer to give.
pub type Pick = right | previous | someone_elses | made_up

pub data Player {
  tab: BrowserTab,
  // Each city's gates so far, with the current one last.
  gates: Map<Text, List<Text>> = Map(),
  // The city and the chosen gate of each of today's questions.
  answers: List<(Text, Text)> = [],
}

pub const every_gate: List<Text> = [
  "A1", "A2", "A3", "A4", "A5", "A6", "B1", "B2", "B3", "B4", "B5", "B6",
]

// It turns the sound off, since a test with sound has to run in Chromium, which is much slower.
pub fn new_player(size: Int = 3, pace: Str = "Sprint") -> Player {
  tab = open_tab("/")
  tab.click("{size}")
  tab.click(pace)
  tab.click("Start the week")
  if tab.attribute("Sound", "aria-pressed") == "true" { tab.click("Sound") }
  Player { tab }
}

pub fn Player.heading(self) -> Text { @tab.texts(css(".sign h2")).join("") }

pub fn Player.sentence(self) -> Text { @tab.texts(css(".sign .sentence")).join("") }

pub fn Player.gate_of(self, city: Str) -> Text { @gates[city].last() else never }

pub fn Player.previous_gate_of(self, city: Str) -> Text { @gates[city][@gates[city].size - 2] }

pub fn Player.is_empty_at(self, gate: Str) -> Bool { @gates.all((_, held) => held.last() != gate) }

pub fn Player.read_departures(edit self) {
  @gates = Map()
  @answers = []
  for line in @tab.texts(css(".departures .sr-only")) {
    [city, "leaves", "from", "gate", gate] = words_in(line) else panic("can't read {line}")
    @gates[city] = [gate]
  }
}

pub fn Player.begin_day(edit self) {
  @read_departures()
  wait(1100ms)
  @tab.click("Got them")
}

fn words_in(sentence: Str) -> List<Text> {
  sentence.replace(".", "").replace("?”", "").words().list().map(word => "{word}")
}

// Notes the announcement that's showing, and waits for it to go.
pub fn Player.hear_change(edit self) {
  match words_in(@sentence()) {
    [city, "now", "leaves", "from", "gate", gate] => @gates[city].push(gate)
    [first, "and", second, "swap", "gates"] => {
      (first_gate, second_gate) = (@gate_of(first), @gate_of(second))
      @gates[first].push(second_gate)
      @gates[second].push(first_gate)
    }
    [city, "takes", "the", "gate", "that", leaver, "just", "left"] => {
      gate = @previous_gate_of(leaver)
      @gates[city].push(gate)
    }
    else => panic("can't read {@sentence()}")
  }

  expect Set.of(@gates.keys().map(city => @gate_of(city))).size == @gates.size
  @wait_for_next()
}

pub fn Player.wait_for_next(self) {
  heading = @heading()
  expect becomes_true(6s, () => @heading() != heading)
}

// Returns the city that's asked about.
pub fn Player.await_question(edit self) -> Text {
  while @heading().starts_with("Change") { @hear_change() }
  [_, "asks,", "“Which", "gate", "for", city] = words_in(@sentence()) else panic("nobody is asking")
  expect @is_empty_at(@previous_gate_of(city))
  city
}

pub fn Player.gate_for(self, city: Str, pick: Pick) -> Text {
  match pick {
    :right => @gate_of(city)
    :previous => @previous_gate_of(city)
    :someone_elses => @gate_of(@gates.keys().first_where(other => other != city) else never)
    :made_up => {
      every_gate.first_where(gate => @is_empty_at(gate) and not @gates[city].has(gate))
        else panic("this flight has had every empty gate")
    }
  }
}

// Answers the next question, and waits until the traveler has got there.
pub fn Player.answer(edit self, pick: Pick) -> (Text, Text) {
  city = @await_question()
  gate = @gate_for(city, pick)
  @tab.click("Gate {gate}")
  @answers.push((city, gate))
  wait(1300ms)
  (city, gate)
}

// Plays from the opening board to the evening's summary.
pub fn Player.play_day(edit self, picks: [Pick]) {
  @begin_day()
  for pick in picks {
    _ = @answer(pick)
    @wait_for_next()
  }

  expect @heading().ends_with(" is over")
}

// A pick for each of a day's questions.
pub fn all_day(pick: Pick, size: Int) -> List<Pick> { List.filled(size + 2, pick) }

// The first few are wrong. Nobody asks twice running, so the first two are different travelers.
pub fn with_slips(wrong: Int, size: Int) -> List<Pick> {
  List.filled_by(size + 2, at => if at < wrong { Pick.previous } else { Pick.right })
}

pub fn Player.leave_evening(self) { @tab.click(css(".sign button")) }

// The labels of the badges inside an element.
pub fn Player.marks_in(self, selector: Str) -> List<Text> {
  List.filled_by(
    @tab.count(css("{selector} .marks .mark")),
    at => @tab.name_of(css("{selector} .marks .mark:nth-child({at + 1})")),
  )
}

pub fn Player.end_week(self) {
  @tab.click("Pause")
  @tab.click("End the week")
}
