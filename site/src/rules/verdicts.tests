import ./clock { at, day_ends }
import ./holds { Cutoff, Hold }
import ./samples

test "a route's week leaves out the mornings when it had all its mail" {
  stakes = [
    some(Score { delivered: 100, overtime: 4, missed: 0 }),
    none,
    some(Score { delivered: 20, overtime: 8, missed: 1 }),
  ]
  tried = RouteWeek { route: samples.route, stakes, waits: [], cutoffs: [] }
  expect tried.nets(Prices {}) == [12_00, -43_00]
  expect tried.total() == Score { delivered: 120, overtime: 12, missed: 1 }
}

test "at the usual prices, the town has several routes of each verdict" {
  found = try_every_hold().map(tried => judge(tried.nets(Prices {})))
  for verdict in Verdict.all { expect found.count(other => other == verdict) >= 5 }
}

test "each morning's stakes add up to what holding every route does in its replay" {
  index = each(0..week.size)
  day = days.record(week[index])
  all_held = Map.of(town.routes, route => (route.number, Hold { decided: week[index].opens }))
  expect days.total(try_every_hold().filter_map(tried => tried.stakes[index]))
    == holds.trial(day, all_held).score(day_ends).minus(day.score(day_ends))
}

test "a standing cut-off is the one found by trying every minute on all six mornings" {
  set_time_limit(120s)
  recorded = week.map(morning => days.record(morning))
  for tried in try_every_hold() {
    var all = List<Standing>()
    for time in at(8, 11)..=at(12, 0) {
      hold = Hold { decided: at(8, 10), cutoffs: [Cutoff { given: at(8, 10), time }] }
      changes = recorded.map(day => {
        real = day.run(tried.route.number)
        holds.held_run(real, hold, day.setbacks).score(day_ends).minus(real.score(day_ends))
      })

      all.push(Standing { time, change: days.total(changes) })
    }

    for prices in samples.some_prices {
      most = all.map(found => prices.net(found.change)).filter(net => net > 0).max()
      expect tried.standing_cutoff(prices)
        == all.first_where(found => prices.net(found.change) == most)
    }
  }
}
