import ./clock { at }
import ./samples { load }

fn whereabouts(tray: Tray, departs: Minute, now: Minute) -> List<(Place, Int)> {
  trip = trips.drive(samples.route, load, departs, [])
  Place.all.map(place => (place, pieces_at(place, tray, trip, now))).filter(found => found.1 > 0)
}

test "a tray moves on at the minute of each scan" {
  for (now, place) in [
    (at(6, 0), Place.plant_sorter),
    (at(6, 10), Place.plant_dock),
    (at(6, 30), Place.truck),
    (at(6, 55), Place.office_sort),
    (at(7, 0), Place.ready),
    (at(8, 30), Place.van),
    (at(9, 50), Place.delivered),
  ] {
    expect whereabouts(load[0], at(8, 30), now) == [(place, 200)]
    expect whereabouts(load[0], at(8, 30), now - 1) != [(place, 200)]
  }
}

test "a tray empties as its street is walked" {
  expect whereabouts(load[0], at(8, 30), at(8, 54)) == [(:van, 160), (:delivered, 40)]
}

test "a tray that misses its van is left behind" {
  expect whereabouts(load[1], at(8, 30), at(8, 45)) == [(:truck, 100)]
  expect whereabouts(load[1], at(8, 30), at(19, 0)) == [(:left_behind, 100)]
}

// The last street would take from 17:25 to 18:45, so 35 of its 80 minutes are worked.
test "what isn't delivered by dusk is brought back" {
  expect whereabouts(load[2], at(12, 0), at(18, 9)) == [(:van, 225), (:delivered, 175)]
  expect whereabouts(load[2], at(12, 0), at(18, 10)) == [(:delivered, 175), (:brought_back, 225)]
}
