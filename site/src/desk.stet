// The page's state, and the days that follow from it.
import storage

import ./rules/choices { Choice }
import ./rules/clock { Minute, day_starts }
import ./rules/days { Day }
import ./rules/history { Stay }
import ./rules/holds { Cutoff, Hold, Holds }
import ./rules/mornings { Morning, week }
import ./rules/replay { Answer, Replay, Request }
import ./rules/town { Route }
import ./rules/trays { Journey, Tray }
import ./rules/worth { Prices }

pub table Screen | label: Str {
  replay         | "Replay"
  verdicts       | "Verdicts"
}

pub var screen = Screen.replay

// The morning that's showing, as its place in the week. Each one keeps its own clock and holds.
pub var weekday = 0
var clocks = week.map(each_morning => each_morning.opens)
pub var is_playing = false

// What the user has chosen is saved, and shared by her tabs. The holds are filed by weekday.
live saved_holds = storage.slot("holds", Map<Text, Holds>())
live saved_prices = storage.slot("prices", Prices {})
pub live prices = @saved_prices.value

pub live morning = week[@weekday]
pub live current = Replay(@clocks[@weekday], decided: decisions_on(@weekday))
pub live now = @current.now
pub live decisions = @current.holds
pub live decisions_so_far = @current.decisions_so_far()

// What happened. It depends on the morning alone.
pub live recorded = days.record(@morning)
live all_trays = @recorded.runs.flat_map(run => run.trays)

// What the office expects, going by the news so far. It's the same as the record up to now.
pub live known = @morning.known_at(@now)
pub live forecast = days.record(@known)

// The same two days, with the holds.
pub live trial = holds.trial(@recorded, @decisions)
pub live trial_forecast = holds.trial(@forecast, @decisions_so_far)

// The day as it would have gone with no setbacks, which is what a stall is measured against.
live smooth = days.record(Morning { ..@morning, setbacks: [] })

// The routes that are about to leave without some of their mail, and could still be held.
pub live holdable = town.routes.filter(
  route => @current.can_hold(route) and @forecast.run(route.number).short_by() > 0
)

// Until a van is due out, its choices don't depend on the clock, so playing doesn't redo these.
live best_times = @forecast.runs.map(
  real => choices.best(choices.open_at(day_starts, real, @forecast.setbacks), @prices)
)

// The best time to leave, for a route that's short and could still be held.
pub fn advice(route: Route) -> Choice? {
  if @holdable.any(short => short.number == route.number) {
    @best_times[route.number - 1]
  } else {
    none
  }
}

pub fn decisions_on(index: Int) -> Holds { @saved_holds.value.get(week[index].weekday) else Map() }

// Whether a van is still in the yard only because it's held.
pub fn is_waiting(route: Route) -> Bool {
  route.leaves <= @now < @trial.run(route.number).trip.departs
}

pub fn cutoff_for(route: Route) -> Cutoff? { @current.cutoff_shown(@recorded.run(route.number)) }

pub fn stays(tray: Tray) -> List<Stay> {
  history.stays(tray, journey_on(@smooth, tray), @all_trays, @morning.setbacks, @now)
}

pub fn expected_ready(tray: Tray) -> Minute { journey_on(@forecast, tray).ready }

fn journey_on(day: Day, tray: Tray) -> Journey {
  same = day.run(tray.label.route).trays.first_where(other => other.label == tray.label)
    else panic("setbacks don't change which trays there are")
  same.journey
}

pub fn show(chosen: Screen) {
  pause()
  @screen = chosen
}

pub fn choose_morning(index: Int) {
  show(:replay)
  @weekday = index
}

pub fn play() { @is_playing = true }

pub fn pause() { @is_playing = false }

// Moving the clock by hand pauses it, so that it stays where it's put.
pub fn jump_to(time: Minute) {
  pause()
  seek(time)
}

pub fn seek(time: Minute) {
  var moved = copy @current
  moved.seek(time)
  @clocks[@weekday] = moved.now
}

pub fn set_prices(chosen: Prices) { @saved_prices.set(chosen) }

// Changes a morning's newest saved holds, as of the minute on its clock.
fn decide<R: Owned>(index: Int, change: pure fn(edit Replay) -> R) -> R {
  (name, time) = (week[index].weekday, @clocks[index])
  @saved_holds.change(saved => {
    var changed = Replay(time, decided: copy saved.get(name) else Map())
    outcome = change(edit changed)
    saved[name] = changed.holds
    outcome
  })
}

pub fn hold(routes: [Route]) {
  decide(@weekday, it => for route in routes { it.hold(route) })
}

pub fn send(routes: [Route]) {
  decide(@weekday, it => for route in routes { it.send(route.number) })
}

// What would come of a request, going by the holds that this tab has heard of.
pub fn answer(route: Route, request: Request) -> Answer {
  @current.answer(@recorded.run(route.number), request)
}

// Gives a van a time, if that's granted. Returns none if another tab got there first, in a way
// that leaves nothing to explain.
pub fn give_time(route: Route, request: Request) -> Answer? {
  // A first cut-off saves nothing unless it can be given.
  expected = answer(route, request)
  if request is :first(_) and expected is not :granted(_) { return expected }

  (real, shown) = (copy @recorded.run(route.number), cutoff_for(route))
  found = decide(@weekday, it => it.give_time(real, request))
  if found is not :refused(_) { return found }

  // Saving reads the newest holds, so the row now shows whatever another tab has done.
  has_orders_ahead = @current.has_orders_ahead(route.number)
  match request {
    :first(time) if is_first_cutoff(route, time) => if has_orders_ahead {
      :needs_a_yes(time)
    } else {
      none
    }
    :ten_more if cutoff_for(route) != shown and not has_orders_ahead => none
    else => found
  }
}

// Gives each route its first cut-off, if that's granted. Returns how many now have theirs, whether
// from this tab or from one that got there first.
pub fn give_first_cutoffs(orders: [(Route, Minute)]) -> Int {
  granted = orders.filter(((route, time)) => answer(route, :first(time)) is :granted(_))
  if granted.is_empty() { return 0 }
  vans = granted.map(((route, time)) => (copy @recorded.run(route.number), time))
  decide(@weekday, it => for (real, time) in vans { _ = it.give_time(real, :first(time)) })
  granted.count(((route, time)) => is_first_cutoff(route, time))
}

fn is_first_cutoff(route: Route, time: Minute) -> Bool {
  @decisions.get(route.number) is some(made)
    and made.cutoffs.first() == Cutoff { given: @now, time }
}

// Returns false if another tab has changed the hold, unless that was to give it this very time.
pub fn overrule(route: Route, time: Minute, agreed: Hold) -> Bool {
  real = copy @recorded.run(route.number)
  if decide(@weekday, it => it.overrule(real, time, agreed)) { return true }
  cutoff_for(route) == Cutoff { given: @now, time } and not @current.has_orders_ahead(route.number)
}

// This leaves a hold that has an order to go or a cut-off.
pub fn take_back(route: Route) { decide(@weekday, it => it.take_back(route.number)) }

pub fn forget(index: Int, agreed: Holds) { decide(index, it => it.forget(agreed)) }
