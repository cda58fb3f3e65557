import test_tabs { BoundingBox, css, wait }
import ./player { Pick, Player, every_gate, new_player }

with test_tabs

fn lit_gates(player: Player) -> List<Text> { player.tab.texts(css(".gate.lit")) }

// Each tile is read as a word of its own, so this joins them up.
fn tiles(player: Player) -> List<Text> {
  player.tab.texts(css(".sign .flaps")).map(letters => letters.replace(" ", ""))
}

test "the opening board and the map agree" {
  var player = new_player(size: 5)
  player.read_departures()
  expect lit_gates(player).sorted()
    == player.gates.map((city, gates) => "{city} {gates[0]}").sorted()
  expect tiles(player)
    == player.gates.keys().flat_map(city => [city.upper_ascii(), player.gate_of(city)])
  expect player.tab.texts(css(".walker")) == player.gates.keys()
}

test "the tiles spell out each announcement, and the map shows only a gate that it names" {
  var player = new_player(size: 8), kinds = Set<Text>()
  player.begin_day()
  for _ in 0..3 {
    while player.heading().starts_with("Change") {
      words = player.sentence().replace(".", "").words().list().map(word => "{word}")
      (kind, second, lit) = match words[1] {
        "now" => ("New gate", words[5], List.filled(1, "{words[0]} {words[5]}"))
        "and" => ("Swap", words[2], List<Text>())
        else => ("Takeover", words[5], List<Text>())
      }

      expect player.heading().ends_with(kind)
      expect tiles(player) == [words[0].upper_ascii(), second.upper_ascii()]
      expect lit_gates(player) == lit
      kinds.add(kind)
      player.hear_change()
    }

    expect lit_gates(player) == []
    _ = player.answer(:right)
    player.wait_for_next()
  }

  expect kinds.size == 3
}

test "a traveler walks where they're sent, and only then is the right gate shown" {
  var player = new_player()
  player.begin_day()
  city = player.await_question()
  expect player.heading() == "Question 1 of 5"
  expect tiles(player) == [city.upper_ascii(), "??"]
  expect player.tab.texts(css(".walker.asker .tag")) == [city]

  gate = player.gate_for(city, :made_up)
  player.tab.click("Gate {gate}")
  expect player.sentence().ends_with("trudges off to {gate}…")
  expect player.tab.texts(css(".walker.away")) == [city]
  expect lit_gates(player) == [] and player.tab.count(css(".mark")) == 0

  wait(1300ms)
  expect player.heading() == "Question 1 of 5"
  expect lit_gates(player) == ["{city} {player.gate_of(city)}"]
  expect player.tab.texts(css(".gate:has(.mark.wrong)")) == [gate]
  player.wait_for_next()
  expect player.tab.count(css(".walker.away")) == 0
}

test "each kind of answer is named and explained" {
  var player = new_player()
  player.begin_day()
  pick = each(Pick.right, Pick.previous, Pick.someone_elses, Pick.made_up)
  (city, chosen) = player.answer(pick)
  right = player.gate_of(city)
  (title, ending) = match pick {
    :right => ("Right", "{city} is at {right}, for now.")
    :previous => ("Outdated gate", "{city} used to be at {chosen}, but it's at {right} now.")
    :someone_elses => ("Someone else's gate", "Another flight has {chosen}. {city} is at {right}.")
    :made_up => ("Invention", "{city} was never at {chosen}, and nobody is there. It's at {right}.")
  }

  expect player.tab.texts(css(".sign strong")) == [title]
  expect player.sentence().ends_with(ending)
  expect player.tab.count(css(".mark.right")) == (if pick == :right { 1 } else { 0 })
}

test "a gate does nothing until someone asks, and a second choice doesn't count" {
  var player = new_player()
  player.begin_day()
  player.tab.fire_event("Gate A1", "click")
  expect player.heading().starts_with("Change 1 ")

  city = player.await_question()
  wait(10m)
  player.tab.click("Gate {player.previous_gate_of(city)}")
  player.tab.fire_event("Gate {player.gate_of(city)}", "click")
  wait(1300ms)
  expect player.tab.texts(css(".sign strong")) == ["Outdated gate"]
}

test "a traveler ends up nearer to the chosen gate than to any other" {
  set_time_limit(120s)
  var player = new_player()
  player.tab.resize(each(390, 1280), 800)
  player.begin_day()
  for chosen in ["A2", "B6"] {
    _ = player.await_question()
    player.tab.click("Gate {chosen}")
    wait(1300ms)
    walker = player.tab.bounding_box(css(".walker.away"))
    distances = player.tab.bounding_boxes(css(".gate .number")).map(sign => distance(sign, walker))
    expect distances.find(distances.min() else 0.0) == every_gate.find(chosen)
    player.wait_for_next()
  }
}

fn distance(a: BoundingBox, b: BoundingBox) -> F64 {
  (a.x + a.width / 2.0 - b.x - b.width / 2.0).hypot(a.y + a.height / 2.0 - b.y - b.height / 2.0)
}
