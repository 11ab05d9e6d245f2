// The page's state, and the days that follow from it.
import ./rules/choices { Choice }
import ./rules/clock { Minute, day_starts }
import ./rules/days { Day }
import ./rules/history { Stay }
import ./rules/holds { Cutoff }
import ./rules/mornings { Morning, week }
import ./rules/replay { Answer, Replay, Request }
import ./rules/town { Route }
import ./rules/trays { Journey, Tray }
import ./saved

pub table Screen | label: Str {
  replay         | "Replay"
  verdicts       | "Verdicts"
}

pub var screen = Screen.replay

// The morning that's showing, as its place in the week. Each one keeps its own clock and holds.
pub var weekday = 0
pub var clocks = week.map(each_morning => each_morning.opens)
pub var is_playing = false

pub live prices = saved.prices
pub live morning = week[@weekday]
pub live current = Replay(@clocks[@weekday], decided: saved.holds_on(@weekday))
pub live now = @current.now
pub live decisions = @current.holds
pub live decisions_so_far = @current.decisions_so_far()

// What happened. It depends on the morning alone.
pub live recorded = days.record(@morning)
live all_trays = @recorded.runs.flat_map(run => run.trays)

// What the office expects, going by the news so far. It's the same as the record up to now.
pub live known = @morning.known_at(@now)
pub live forecast = days.record(@known)

// The same two days, with the holds.
pub live trial = holds.trial(@recorded, @decisions)
pub live trial_forecast = holds.trial(@forecast, @decisions_so_far)

// The day as it would have gone with no setbacks, which is what a stall is measured against.
live smooth = days.record(Morning { ..@morning, setbacks: [] })

// The routes that are about to leave without some of their mail, and could still be held.
pub live holdable = town.routes.filter(
  route => @current.can_hold(route) and @forecast.run(route.number).short_by() > 0
)

// Until a van is due out, its choices don't depend on the clock, so playing doesn't redo these.
live best_times = @forecast.runs.map(
  real => choices.best(choices.open_at(day_starts, real, @forecast.setbacks), @prices)
)

// The best time to leave, for a route that's short and could still be held.
pub fn advice(route: Route) -> Choice? {
  if @holdable.any(short => short.number == route.number) {
    @best_times[route.number - 1]
  } else {
    none
  }
}

// Whether a van is still in the yard only because it's held.
pub fn is_waiting(route: Route) -> Bool {
  route.leaves <= @now < @trial.run(route.number).trip.departs
}

pub fn cutoff_for(route: Route) -> Cutoff? { @current.cutoff_shown(@recorded.run(route.number)) }

// What would come of a request, going by the holds that this tab has heard of.
pub fn answer(route: Route, request: Request) -> Answer {
  @current.answer(@recorded.run(route.number), request)
}

pub fn stays(tray: Tray) -> List<Stay> {
  history.stays(tray, journey_on(@smooth, tray), @all_trays, @morning.setbacks, @now)
}

pub fn expected_ready(tray: Tray) -> Minute { journey_on(@forecast, tray).ready }

fn journey_on(day: Day, tray: Tray) -> Journey {
  same = day.run(tray.label.route).trays.first_where(other => other.label == tray.label)
    else panic("setbacks don't change which trays there are")
  same.journey
}

pub fn show(chosen: Screen) {
  pause()
  @screen = chosen
}

pub fn choose_morning(index: Int) {
  show(:replay)
  @weekday = index
}

pub fn play() { @is_playing = true }

pub fn pause() { @is_playing = false }

// Moving the clock by hand pauses it, so that it stays where it's put.
pub fn jump_to(time: Minute) {
  pause()
  seek(time)
}

pub fn seek(time: Minute) {
  var moved = copy @current
  moved.seek(time)
  @clocks[@weekday] = moved.now
}
