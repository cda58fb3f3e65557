import test_tabs { BrowserTab, css, role }
import ./player { Pick, all_day, new_player }
import ./report { play_mixed_week }

with test_tabs

const every_kind: List<(Pick, Text)> = [
  (:previous, "Outdated gate"),
  (:right, "Right"),
  (:someone_elses, "Someone else's gate"),
  (:made_up, "Invention"),
  (:right, "Right"),
  (:previous, "Outdated gate"),
]

// The gate whose row of the chart is at this height.
fn gate_at(tab: BrowserTab, y: Str) -> Text {
  tab.texts(css(".gate-row[transform='translate(0 {y})']")).join("")
}

// The rows that a line visits. Each ends a stretch of its path, just before an H.
fn gates_along(tab: BrowserTab, path: Str) -> List<Text> {
  words = path.words().list()
  var gates = List<Text>()
  for at, word in words {
    if word.starts_with("H") { gates.push(gate_at(tab, words[at - 1])) }
  }

  gates
}

// Reads the number at the start of some text, as in "12.5 0)".
fn number_in(text: Str) -> F64 { text.cut(' ').0.to_float() else panic("no number in {text}") }

// How many times a line changes rows to the left of the question that has this transform.
fn bends_before(path: Str, transform: Str) -> Int {
  x = number_in(transform.strip_prefix("translate(") else "")
  path.split('C').list()[1..].count(bend => number_in(bend) < x)
}

test "the chart and the table retrace the day as the player heard it" {
  var player = new_player(size: 4), rows = List<Text>(), right_gates = List<Text>()
  var moves_so_far = List<List<Int>>()
  player.begin_day()
  for (pick, label) in every_kind {
    (city, chosen) = player.answer(pick)
    owner =
      player.gates.keys().first_where(other => other != city and player.gate_of(other) == chosen)
    said = if owner is some(other) { "{chosen} ({other}'s)" } else { chosen }
    rows.push("Q{rows.size + 1} {city} {player.gates[city].join(" → ")} {said} {label}")
    right_gates.push(player.gate_of(city))
    moves_so_far.push(player.gates.values().map(gates => gates.size - 1))
    player.wait_for_next()
  }

  player.end_week()
  tab = player.tab
  expect tab.texts(css("tbody tr")) == rows

  // The gates' twelve rows come first in the chart, then the four flights and then the questions.
  for at, city in player.gates.keys() {
    route = ".routes > :nth-child({13 + at})"
    expect tab.texts(css("{route} text")) == [city, city]
    ends =
      ["first", "last"].map(end => tab.attribute(css("{route} text:{end}-of-type"), "y") else "")
    expect ends.map(y => gate_at(tab, y)) == [player.gates[city][0], player.gate_of(city)]

    path = tab.attribute(css("{route} path"), "d") else ""
    expect gates_along(tab, path) == player.gates[city]
    for question, moves in moves_so_far {
      transform = tab.attribute(css(".routes > :nth-child({17 + question})"), "transform") else ""
      expect bends_before(path, transform) == moves[at]
    }
  }

  for at, (_, chosen) in player.answers {
    question = ".routes > :nth-child({17 + at})"
    expect gate_at(tab, tab.attribute(css("{question} .choice"), "cy") else "") == chosen
    expect gate_at(tab, tab.attribute(css("{question} .truth"), "cy") else "") == right_gates[at]
  }
}

test "the replay opens at the worst day, and can follow one flight" {
  tab = play_mixed_week().tab
  expect tab.texts(css("[role=tab][aria-selected=true]")) == ["Wed"]
  expect tab.count(css(".route")) == 5 and tab.count(css("tbody tr")) == 7

  city = tab.texts(css(".follow button"))[4]
  tab.click(role(:button, city))
  expect tab.texts(css(".route:not(.faded) text")) == [city, city]
  expect tab.count(css(".question:not(.faded)")) == tab.count(css("tbody td", text: city))
  tab.click(role(:button, city))
  expect tab.count(css(".faded")) == 0

  // Monday has no fifth flight to go on following.
  tab.click(role(:button, city))
  tab.click("Mon")
  expect tab.count(css(".route")) == 3 and tab.count(css(".faded")) == 0
}

test "sorting by question puts the tenth after the ninth" {
  var player = new_player(size: 8)
  player.play_day(all_day(:right, 8))
  player.end_week()
  in_order = List.filled_by(10, at => "Q{at + 1}")
  for expected in [in_order, in_order.reversed()] {
    player.tab.click(role(:button, "Question"))
    expect player.tab.texts(css("tbody tr > :first-child")) == expected
  }
}
