import ./town

test "each morning opens with bad news, and with every van still in the yard" {
  for morning in week {
    expect not morning.known_at(morning.opens).setbacks.is_empty()
    expect town.routes.all(route => morning.opens < route.leaves)
  }
}

test "a morning's news is listed in the order that it comes" {
  for morning in week {
    times = morning.setbacks.map(setback => setback.from)
    expect times == times.sorted()
  }
}
