test "routes are numbered in order, six to a district" {
  for index, route in routes { expect route.number == index + 1 }
  for district in District.all {
    expect routes.count(route => route.district == district) == 6
  }
}

test "a district's vans leave two minutes apart" {
  expect routes[6..9].map(route => route.leaves) == [at(8, 35), at(8, 37), at(8, 39)]
}

test "no two streets share a name" {
  var names = Set<Text>()
  for route in routes {
    for street in 0..streets_per_route { names.add(route.street_name(street)) }
  }

  expect names.size == 216
}
