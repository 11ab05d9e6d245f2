import ./clock { day_ends }
import ./holds { Hold }
import ./mornings { week }
import ./samples

test "a hold is worth its pieces, less its overtime and missed collections" {
  change = Score { delivered: 500, overtime: 55, missed: 1 }
  expect stakes(samples.day()) == [some(change)]
  prices = Prices { piece_cents: 20, overtime_dollars: 36, missed_dollars: 40 }
  expect (prices.gain(change), prices.cost(change), prices.net(change)) == (100_00, 73_00, 27_00)
  expect paying_routes(samples.day(), prices) == [1]
  expect paying_routes(samples.day(), Prices { ..prices, missed_dollars: 67 }).is_empty()
}

fn change_from_holding(routes: [Int], day: Day) -> Score {
  tried = holds.trial(day, Map.of(routes, route => (route, Hold { decided: clock.at(8, 10) })))
  tried.score(day_ends).minus(day.score(day_ends))
}

test "on every morning, holding a route changes the day by just its stake" {
  day = days.record(week[each(0..6)])
  nothing = Score { delivered: 0, overtime: 0, missed: 0 }
  for index, found in stakes(day) {
    expect change_from_holding([index + 1], day) == (found else nothing)
  }
}

test "the paying routes earn what's promised, and one route more or less never earns more" {
  day = days.record(week[each(0..6)])
  prices = each(Prices {}, Prices { piece_cents: 4, overtime_dollars: 120, missed_dollars: 0 })
  paying = paying_routes(day, prices)
  best = best_net(day, prices)
  expect prices.net(change_from_holding(paying, day)) == best
  for route in 1..=day.runs.size {
    others = if paying.has(route) {
      paying.filter(other => other != route)
    } else {
      paying + [route]
    }

    expect prices.net(change_from_holding(others, day)) <= best
  }
}
