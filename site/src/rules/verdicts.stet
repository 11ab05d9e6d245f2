// Judges each route over all the mornings of the week.
import ./clock { Minute, last_call }
import ./days { Day, Score }
import ./mornings { week }
import ./town { Route }
import ./worth { Prices }

pub table Verdict | label: Str {
  always_hold     | "Worth holding"
  depends         | "It depends"
  always_go       | "Always go"
}

// `nets` has the worth of the full wait on each morning that the route was short.
pub fn judge(nets: [Int]) -> Verdict {
  // "Worth holding" means that the full wait always gained, and "Always go" that it never did.
  claim (result == :always_go) == (every net in nets { net <= 0 })
  claim (result == :always_hold) == (not nets.is_empty() and (every net in nets { net > 0 }))

  if not nets.any(net => net > 0) { return :always_go }
  if nets.any(net => net <= 0) { :depends } else { :always_hold }
}

// What one cut-off would have changed, if it had been used on every morning.
pub data Standing { time: Minute, change: Score }

// `stakes` has what holding a route would have changed on each morning, or none where it wasn't
// short. `waits` has the same for waiting until each of the week's late trays, and `cutoffs` has
// each time that could be its standing cut-off.
pub data RouteWeek {
  route: Route,
  stakes: List<Score?>,
  waits: List<Score>,
  cutoffs: List<Standing>,
}

pub fn try_every_hold() -> List<RouteWeek> {
  recorded = week.map(morning => days.record(morning))
  by_morning = recorded.map(day => worth.stakes(day))
  town.routes.map(route => RouteWeek {
    route,
    stakes: by_morning.map(stakes => stakes[route.number - 1]),
    waits: recorded.flat_map(day => worth.stakes_by_tray(route.number, day)),
    cutoffs: try_cutoffs(route, recorded),
  })
}

// Only a minute when a tray was ready is worth trying. Any other takes the same mail as the minute
// before it, on every morning, and leaves no sooner.
fn try_cutoffs(route: Route, recorded: [Day]) -> List<Standing> {
  ready = recorded.flat_map(day => day.run(route.number).trays.map(tray => tray.journey.ready))
  var tried = List<Standing>()
  for time in route.leaves + 1..=last_call {
    if not ready.has(time) { continue }
    changes = recorded.map(day => worth.stake_until(time, day.run(route.number), day))
    tried.push(Standing { time, change: days.total(changes) })
  }

  tried
}

// The cut-off that earns most, or the earliest of equals. It's none if none earns anything.
pub fn RouteWeek.standing_cutoff(self, prices: Prices) -> Standing? {
  best = try @cutoffs.max_by(tried => (prices.net(tried.change), -tried.time))
  if prices.net(best.change) > 0 { best } else { none }
}

pub fn RouteWeek.nets(self, prices: Prices) -> List<Int> {
  @stakes.filter_map(stake => prices.net(try stake))
}

pub fn RouteWeek.any_wait_pays(self, prices: Prices) -> Bool {
  @waits.any(change => prices.net(change) > 0)
}

pub fn RouteWeek.total(self) -> Score { days.total(@stakes.filter_map(stake => stake)) }

expect judge([5, 1]) == :always_hold
expect judge([5, 0]) == :depends
expect judge([0, -5]) == :always_go
expect judge([]) == :always_go
