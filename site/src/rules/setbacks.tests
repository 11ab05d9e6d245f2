fn slowdown(from: Minute, until: Minute, speed: Size) -> Setback {
  Setback { from, until, stage: :road, speed }
}

test "a stoppage only delays the work that it overlaps" {
  stoppage = [slowdown(100, 130, 0)]
  expect time_taken(80, 20, stoppage) == 20
  expect time_taken(81, 20, stoppage) == 50
  expect time_taken(120, 20, stoppage) == 30
  expect time_taken(130, 20, stoppage) == 20
}

test "the worst of two setbacks sets the speed" {
  expect time_taken(0, 20, [slowdown(0, 100, 50)]) == 40
  expect time_taken(0, 20, [slowdown(10, 20, 0), slowdown(0, 100, 50)]) == 50
}

test "a setback is known from the minute that it begins" {
  expect known_at([slowdown(100, 130, 0)], 99).is_empty()
  expect known_at([slowdown(100, 130, 0)], 100).size == 1
}
