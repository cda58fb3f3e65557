import test_tabs { BrowserTab, css }
import ./cast
import ./player { Pick, Player, new_player, with_slips }

with test_tabs

// These run from a small phone to a large desktop, and fall on both sides of each change of layout.
const widths = [320, 575, 576, 640, 641, 768, 1152, 1536, 2560]
const heights = [280, 544, 545]

// All that the sign holds is inside its frame, and nothing lies over anything else.
fn is_legible(tab: BrowserTab) -> Bool {
  frame = tab.bounding_box(css(".sign"))
  parts = tab.bounding_boxes(css(".sign :is(h2, p, button, strong, .flaps)"))
  for at, part in parts {
    if part.x < frame.x or part.x + part.width > frame.x + frame.width { return false }
    if part.y < frame.y or part.y + part.height > frame.y + frame.height { return false }
    if parts[..at].any(earlier => earlier.overlaps(part)) { return false }
  }

  true
}

// Returns the windows in which the scene that's showing can't be read.
fn misfits(player: Player) -> List<Text> {
  var found = List<Text>()
  for width in widths {
    for height in heights {
      player.tab.resize(width, height)
      if not is_legible(player.tab) { found.push("{width} by {height}") }
    }
  }

  found
}

test "the opening board can be read in any window" {
  set_time_limit(120s)
  expect misfits(new_player(size: each(2..=8))) == []
}

// Whether each city that the sign spells out is as long as any can be. A gate has two tiles.
fn has_longest_cities(player: Player) -> Bool {
  player.tab.texts(css(".sign .flaps"))
    .all(tiles => tiles.words().list().size is 2 | cast.longest_city)
}

test "each announcement and question can be read in any window, even with the longest cities" {
  set_time_limit(120s)

  // Monday's cities are all short, so it plays on until it has met three kinds of announcement and
  // a question.
  var player = new_player(size: 2), tried = Set<Text>()
  for questions in [4, 5, 6, 7, 8] {
    if tried.size == 4 { break }
    player.begin_day()
    for _ in 0..questions {
      while player.heading().starts_with("Change") {
        kind = player.heading().cut_text(" · ").1 else never
        if has_longest_cities(player) and tried.add(kind) { expect misfits(player) == [] }
        player.hear_change()
      }

      if has_longest_cities(player) and tried.add("Question") { expect misfits(player) == [] }
      _ = player.answer(:right)
      player.wait_for_next()
    }

    player.leave_evening()
  }

  expect tried.size == 4
}

test "each verdict, and the longest day's summary, can be read in any window" {
  set_time_limit(120s)
  var player = new_player(size: 8)
  player.begin_day()
  for question in 0..10 {
    // Late in the day, there may be no gate left to make up.
    _ = player.answer(Pick.all[question % (if question < 4 { 4 } else { 3 })])
    if question < 4 { expect misfits(player) == [] }
    player.wait_for_next()
  }

  expect player.heading() == "Monday is over" and misfits(player) == []
}

test "the evening's longest sentences can be read in any window" {
  set_time_limit(120s)
  (size, wrong) = each((8, 1), (2, 2))
  var player = new_player(size: size)
  player.play_day(with_slips(wrong, size))
  expect player.sentence().ends_with(" again.") and misfits(player) == []
}
