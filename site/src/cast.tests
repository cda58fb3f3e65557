test "no two in a group look alike or share an initial" (seed: Int) {
  for weekday in 0..5 {
    group = group_for(seed, weekday, largest_group)
    expect Set.of(group.map(traveler => traveler.person)).size == 8
    expect Set.of(group.map(traveler => traveler.city[0])).size == 8
  }
}

test "no city comes up twice in a week" { expect Set.of(cities.flat_map(day => day)).size == 40 }

test "a smaller group is the start of a larger one" (seed: Int) {
  expect group_for(seed, 0, 3) == group_for(seed, 0, 6)[..3]
}

test "every city fits on the opening board" {
  expect cities.all(day => day.all(city => city.size <= longest_city))
}
