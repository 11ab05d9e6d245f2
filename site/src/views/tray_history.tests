import ../rules/clock { at, day_ends }
import ../rules/samples { load, route }

test "a tray that runs out of daylight says how much of it came back" {
  trip = trips.drive(route, load, at(12, 0), [])
  expect fate(load[2], trip, day_ends) == "Out of daylight. 225 came back at 18:10."
}
