import test_tabs { css, open_tab, wait }
import ./player { Pick, Player, all_day, new_player, with_slips }

with test_tabs

// Groups of 3, 4, 5, 4 and 3, with 5 outdated gates, 2 of other people's and 1 invention.
const mixed_week: List<List<Pick>> = [
  [:right, :right, :right, :right, :right],
  [:right, :previous, :right, :right, :right, :right],
  [:previous, :right, :someone_elses, :previous, :right, :right, :right],
  [:made_up, :previous, :right, :someone_elses, :right, :right],
  [:right, :right, :right, :previous, :right],
]

pub fn play_mixed_week() -> Player {
  var player = new_player()
  for picks in mixed_week {
    player.play_day(picks)
    player.leave_evening()
  }

  player
}

fn report_on_one_day(picks: [Pick], size: Int = 3) -> Player {
  var player = new_player(size: size)
  player.play_day(picks)
  player.end_week()
  player
}

test "the report adds up the week" {
  player = play_mixed_week()
  tab = player.tab
  expect tab.texts(css("h1")) == ["You can keep 3 flights current"]
  expect tab.count(css(".party .figure")) == 3
  expect tab.texts(css(".stub dd")) == ["21 of 29", "5", "Sprint"]
  expect tab.texts(css(".kinds h3"))
    == ["Outdated gates 5", "Other people's gates 2", "Inventions 1"]
  expect tab.texts(css(".culprit h3")) == ["Outdated gates 5"]
  expect tab.texts(css(".diagnosis"))[0]
    .starts_with("Yes, they do. Outdated gates were 5 of your 8 wrong answers")
  expect tab.texts(css(".days p")) == [
    "3 flights, kept",
    "3 of 4 flights kept",
    "5 flights, lost",
    "4 flights, lost",
    "2 of 3 flights kept",
  ]
  expect player.marks_in(".days li:nth-child(4)")
    == ["Invention", "Outdated gate", "Right", "Someone else's gate", "Right", "Right"]

  // The wrong answers had 3, 4, 4, 4, 3, 3, 3 and 2 other flights among their 11 wrong gates.
  expect tab.texts(css(".verdict-borrowed .bar")) == ["You 2", "Luck 2.4"]
  widths = ["not(.luck)", "is(.luck)"].map(which => {
    tab.attribute(css(".verdict-borrowed .bar:{which} .track span"), "style") else ""
  })

  expect widths[0].contains("25%") and widths[1].contains("30%")
}

test "a flawless report doesn't claim to have found the player's limit" {
  tab = report_on_one_day(all_day(:right, 3)).tab
  expect tab.texts(css("h1")) == ["You can keep at least 3 flights current"]
  expect tab.texts(css(".diagnosis"))[0].starts_with("Nothing tripped you.")
  expect tab.texts(css(".count")) == ["0", "0", "0"] and tab.count(css(".bar")) == 0
}

test "one slip is too few to tell" {
  tab = report_on_one_day([:right, :previous, :right, :right, :right]).tab
  expect tab.texts(css(".diagnosis"))[0]
    .starts_with("Too few slips to tell. You gave only 1 wrong answer,")
  expect tab.count(css(".culprit")) == 0
}

test "a player who mixes up the flights is told so" {
  tab = report_on_one_day(all_day(:someone_elses, 3)).tab
  expect tab.texts(css("h1")) == ["No group stayed current this time"]
  expect tab.texts(css(".diagnosis")) == [
    "No, it's mix-ups that do. Other people's gates were 5 of your 5 wrong answers, where blind "
      + "guessing would give about 0.9.",
  ]
}

test "a player who makes gates up is told so, in a group where few are empty" {
  // The flight of the eighth question has had every empty gate, so there's none to make up.
  var picks = all_day(:made_up, 8)
  picks[7] = :right
  tab = report_on_one_day(picks, size: 8).tab
  expect tab.texts(css(".diagnosis"))[0]
    .starts_with("No, you lose the gate altogether. Inventions were 9 of your 9 wrong answers")
  expect tab.texts(css(".count")) == ["0", "0", "9"]
  tab.click("Copy my result")
  expect (tab.copied() else "").lines()[1] == "I kept no group current (Sprint)."
}

// The report's heading after these days, each of which is kept or lost.
fn heading_after(size: Int, good_days: [Bool]) -> List<Text> {
  var player = new_player(size: size)
  for is_good in good_days {
    player.play_day(
      all_day(if is_good { :right } else { :previous }, player.tab.count(css(".walker")))
    )
    player.leave_evening()
  }

  player.end_week()
  player.tab.texts(css("h1"))
}

test "only losing a group as large as the best shows the player's limit" {
  // The groups are 2, 2 and 3.
  expect heading_after(2, [false, true, true]) == ["You can keep at least 3 flights current"]

  // They're 3, 2 and 3.
  expect heading_after(3, [false, true, true]) == ["You can keep 3 flights current"]
}

test "a traveler who was sent wrong isn't counted, even if they ask again and are sent right" {
  var player = new_player(size: 5)
  player.play_day([:previous, :right, :right, :right, :right, :right, :right])
  expect player.answers[1..].any(((city, _)) => city == player.answers[0].0)
  expect player.sentence() == "You kept 4 of 5 flights current. Tomorrow's group has 6."
  player.end_week()
  tab = player.tab
  expect tab.texts(css("h1")) == ["You can keep at least 4 flights current"]
  tab.click("Copy my result")
  expect (tab.copied() else "").lines()[1] == "I kept 4 flights current (Sprint)."
  tab.click("Play another week")
  expect tab.texts(css(".record")) == ["Your record at this pace: 4 flights"]
}

test "a slip in a group of two leaves one flight" {
  tab = report_on_one_day([:right, :previous, :right, :right], size: 2).tab
  expect tab.texts(css("h1")) == ["You can keep at least 1 flight current"]
  expect tab.texts(css("h1 + p")) == [
    "That's the most travelers you never sent to a wrong gate, in a day with at most one wrong "
      + "answer.",
  ]
  tab.click("Copy my result")
  expect (tab.copied() else "").lines()[1] == "I kept 1 flight current (Sprint)."
  tab.click("Play another week")
  expect tab.texts(css(".record")) == ["Your record at this pace: 1 flight"]
}

test "a lost day shows the limit if it had as many flights as were counted" {
  // The groups are 3, 2, 3 and 4, and the last counts for 3.
  var player = new_player(size: 3)
  for (size, wrong) in [(3, 2), (2, 0), (3, 1), (4, 1)] {
    player.play_day(with_slips(wrong, size))
    player.leave_evening()
  }

  player.end_week()
  expect player.tab.texts(css("h1")) == ["You can keep 3 flights current"]
}

test "a day that's cut short is left out, and another week starts afresh" {
  var player = new_player()
  player.play_day([:right, :right, :right, :previous, :right])
  player.leave_evening()
  player.begin_day()
  _ = player.answer(:made_up)
  player.end_week()
  expect player.tab.texts(css(".stub dd")) == ["4 of 5", "1", "Sprint"]

  player.tab.click("Play another week")
  player.tab.click("Back to your last report")
  expect player.tab.texts(css(".stub dd")) == ["4 of 5", "1", "Sprint"]
  player.tab.click("Play another week")
  player.tab.click("Start the week")
  expect player.heading() == "Monday's departures"
  expect player.tab.count(css(".calendar .kept")) == 0
}

test "the result can be copied for a friend" {
  tab = play_mixed_week().tab
  tab.click("Copy my result")
  expect tab.is_visible("Copied")
  expect tab.copied() == """
    Now Boarding Somewhere Else
    I kept 3 flights current (Sprint).
    Mon 3✈ 🟩🟩🟩🟩🟩
    Tue 4✈ 🟩🟧🟩🟩🟩🟩
    Wed 5✈ 🟧🟩🟦🟧🟩🟩🟩
    Thu 4✈ 🟥🟧🟩🟦🟩🟩
    Fri 3✈ 🟩🟩🟩🟧🟩
    🟧 Outdated gates: 5
    🟦 Other people's gates: 2
    🟥 Inventions: 1
    """
  wait(3s)
  expect tab.is_visible("Copy my result")
}

test "someone who loses with two travelers at Stroll isn't told to go slower or smaller" {
  var player = new_player(size: 2, pace: "Stroll")
  player.play_day(all_day(:previous, 2))
  player.end_week()
  expect player.tab.texts(css("h1 + p"))
    == ["Every day had two or more wrong answers. Picture each traveler standing at their gate."]
}

test "the advice reads as a sentence, however much of it is left" {
  (size, pace, pick, advice) = each(
    (3, "Brisk", Pick.previous, "Try a slower pace or a smaller group, and picture each traveler"),
    (2, "Brisk", Pick.previous, "answers. Try a slower pace, and picture each traveler"),
    (3, "Brisk", Pick.right, "right gate. Try a larger group or a quicker pace."),
    (3, "Sprint", Pick.right, "right gate. Try a larger group."),
  )
  var player = new_player(size: size, pace: pace)
  player.play_day(all_day(pick, size))
  player.end_week()
  expect player.tab.has_text(css(".report"), advice)
}

test "a flawless day of eight at Sprint gets no advice, even if another tab has changed the pace" {
  var player = new_player(size: 8, pace: "Sprint")
  open_tab("/").click("Stroll")
  player.play_day(all_day(:right, 8))
  player.end_week()
  expect player.tab.texts(css(".diagnosis"))
    == ["Nothing tripped you. Every traveler got to the right gate."]
}
