import ./saved_week { entry_of }

fn saved_under(entries: [(Text, Entry)]) -> Map<Text, SavedWeek> {
  Map.of(entries, ((id, entry)) => (id, SavedWeek(entry)))
}

test "weeks are listed by when they began, whatever order they were saved in" {
  saved = saved_under([
    ("d", entry_of([0], began_ms: 20)),
    ("a", entry_of([0], began_ms: 3)),
    ("c", entry_of([0], began_ms: 100)),
    ("b", entry_of([0], began_ms: 20)),
  ])
  expect read_weeks(saved).map(entry => entry.id).join("") == "cdba"
}

test "a broken week adds none of its days, even those that are sound" {
  var saved =
    saved_under([("a", entry_of([0, 0], began_ms: 1)), ("b", entry_of([0, 1, 2], size: 5))])
  expect days_in(read_weeks(saved)).map(day => day.group_size()) == [3, 4, 5, 6, 7]
  saved["b"].days[2].choices.clear()
  expect days_in(read_weeks(saved)).map(day => day.group_size()) == [3, 4]
}

test "two weeks that went just alike both count, at their own paces" {
  entries = read_weeks(saved_under([
    ("a", entry_of([1], pace: :sprint)),
    ("b", entry_of([1], pace: :sprint)),
    ("c", entry_of([1], pace: :brisk)),
  ]))
  paces: List<Pace?> = [none, :stroll, :brisk, :sprint]
  expect paces.map(pace => days_in(at_pace(entries, pace)).size) == [3, 0, 1, 2]
}
