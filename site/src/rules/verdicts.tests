import ./clock { day_ends }
import ./holds { Hold }
import ./samples

test "a route's week leaves out the mornings when it had all its mail" {
  stakes = [
    some(Score { delivered: 100, overtime: 4, missed: 0 }),
    none,
    some(Score { delivered: 20, overtime: 8, missed: 1 }),
  ]
  tried = RouteWeek { route: samples.route, stakes, waits: [] }
  expect tried.nets(Prices {}) == [12_00, -43_00]
  expect tried.total() == Score { delivered: 120, overtime: 12, missed: 1 }
}

test "at the usual prices, the town has several routes of each verdict" {
  found = try_every_hold().map(tried => judge(tried.nets(Prices {})))
  for verdict in Verdict.all { expect found.count(other => other == verdict) >= 5 }
}

test "each morning's stakes add up to what holding every route does in its replay" {
  index = each(0..week.size)
  day = days.record(week[index])
  all_held = Map.of(town.routes, route => (route.number, Hold { decided: week[index].opens }))
  expect days.total(try_every_hold().filter_map(tried => tried.stakes[index]))
    == holds.trial(day, all_held).score(day_ends).minus(day.score(day_ends))
}
