// Makes the user's decisions at the minute on the clock, and saves them. Those that forget
// something are reached through questions.stet.
import ./desk
import ./rules/clock { Minute }
import ./rules/holds { Cutoff, Hold, Holds }
import ./rules/replay { Answer, Replay, Request }
import ./rules/town { Route }
import ./saved

fn decide<R: Owned>(change: pure fn(edit Replay) -> R) -> R {
  saved.change_holds(desk.weekday, desk.now, change)
}

pub fn hold(routes: [Route]) {
  decide(it => for route in routes { it.hold(route) })
}

pub fn send(routes: [Route]) {
  decide(it => for route in routes { it.send(route.number) })
}

// Gives a van a time, if that's granted. Returns none if another tab got there first, in a way
// that leaves nothing to explain.
pub fn give_time(route: Route, request: Request) -> Answer? {
  // A first cut-off saves nothing unless it can be given.
  expected = desk.answer(route, request)
  if request is :first(_) and expected is not :granted(_) { return expected }

  (real, shown) = (copy desk.recorded.run(route.number), desk.cutoff_for(route))
  found = decide(it => it.give_time(real, request))

  // Saving reads the newest holds, so the row now shows whatever another tab has done. Ten more
  // minutes is only explained if that leaves the row as it was.
  has_orders_ahead = desk.current.has_orders_ahead(route.number)
  has_changed = desk.cutoff_for(route) != shown
  match (request, found) {
    (:first(time), :refused(_)) if is_first_cutoff(route, time) => if has_orders_ahead {
      :needs_a_yes(time)
    } else {
      none
    }
    (:ten_more, :refused(_)) if has_changed and not has_orders_ahead => none
    (:ten_more, :granted(_)) if not has_changed => desk.answer(route, request)
    else => found
  }
}

// Gives each route its first cut-off, if that's granted. Returns how many now have theirs, whether
// from this tab or from one that got there first.
pub fn give_first_cutoffs(orders: [(Route, Minute)]) -> Int {
  granted = orders.filter(((route, time)) => desk.answer(route, :first(time)) is :granted(_))
  if granted.is_empty() { return 0 }
  vans = granted.map(((route, time)) => (copy desk.recorded.run(route.number), time))
  decide(it => for (real, time) in vans { _ = it.give_time(real, :first(time)) })
  granted.count(((route, time)) => is_first_cutoff(route, time))
}

fn is_first_cutoff(route: Route, time: Minute) -> Bool {
  desk.decisions.get(route.number) is some(made)
    and made.cutoffs.first() == Cutoff { given: desk.now, time }
}

// Returns false if another tab has changed the hold, unless that was to give it this very time.
pub fn overrule(route: Route, time: Minute, agreed: Hold) -> Bool {
  real = copy desk.recorded.run(route.number)
  if decide(it => it.overrule(real, time, agreed)) { return true }
  desk.cutoff_for(route) == Cutoff { given: desk.now, time }
    and not desk.current.has_orders_ahead(route.number)
}

// This leaves a hold that has an order to go or a cut-off.
pub fn take_back(route: Route) { decide(it => it.take_back(route.number)) }

// A suggested trial can be on a morning that isn't showing.
pub fn forget(weekday: Int, agreed: Holds) {
  saved.change_holds(weekday, desk.clocks[weekday], it => it.forget(agreed))
}
