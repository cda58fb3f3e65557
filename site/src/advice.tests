import test_tabs { css }
import ./player { Pick, all_day, new_player }

with test_tabs

// All that the report says after days of these sizes. The next day is begun, and left unfinished.
fn report_after(sizes: [Int], pick: Pick, pace: Str) -> Text {
  var player = new_player(size: sizes[0], pace: pace)
  for size in sizes {
    player.play_day(all_day(pick, size))
    player.leave_evening()
  }

  player.end_week()
  player.tab.screen()
}

const shrinking_weeks: List<List<Int>> = [[2], [3], [3, 2]]
const growing_weeks: List<List<Int>> = [[8], [7], [7, 8]]

test "after a lost week, the report suggests just the easier games that are left to try" {
  set_time_limit(120s)
  (pace, sizes) = (each("Stroll", "Brisk", "Sprint"), each(shrinking_weeks))
  report = report_after(sizes, :previous, pace)
  expect report.contains("slower") == (pace != "Stroll")
  expect report.contains("smaller") == not sizes.has(2)
  expect not report.contains("quicker") and not report.contains("larger")
}

test "after a flawless week, the report suggests just the harder games that are left to try" {
  set_time_limit(120s)
  (pace, sizes) = (each("Stroll", "Brisk", "Sprint"), each(growing_weeks))
  report = report_after(sizes, :right, pace)
  expect report.contains("quicker") == (pace != "Sprint")
  expect report.contains("larger") == not sizes.has(8)
  expect not report.contains("slower") and not report.contains("smaller")
}
