// Why only the minutes when a tray is ready have to be tried.
part of choices

spec fn nothing_comes(from: Minute, until: Minute, real: Run) -> Bool {
  from <= until and (every tray in real.trays { not from < tray.journey.ready <= until })
}

spec fn is_worth_no_more(one: Choice, other: Choice, prices: Prices) -> Bool {
  if prices.net(one.change) returns a and prices.net(other.change) returns b { a <= b }
}

proof fn scans_no_more(tray: Tray, late: Trip, early: Trip) {
  require is_behind(late, early) and late.carries(tray) == early.carries(tray)
  claim places.scanned(tray, late, day_ends) <= places.scanned(tray, early, day_ends)
}

proof fn scores_no_better(late: Run, early: Run) {
  require identical(late.route, early.route) and identical(late.trays, early.trays)
  require is_behind(late.trip, early.trip)
  require every tray in late.trays { late.trip.carries(tray) == early.trip.carries(tray) }
  claim if late.score(day_ends) returns worse and early.score(day_ends) returns better {
    worse.delivered <= better.delivered
      and worse.overtime >= better.overtime
      and worse.missed >= better.missed
  }

  prove every tray in late.trays {
    places.scanned(tray, late.trip, day_ends) <= places.scanned(tray, early.trip, day_ends)
  } by {
    scans_no_more(tray, late.trip, early.trip)
  }
}

proof fn waiting_for_nothing_never_pays(
  sooner: Minute,
  later: Minute,
  real: Run,
  all: [Setback],
  prices: Prices,
) {
  require nothing_comes(sooner, later, real) and later <= last_call
  claim if leaving_at(sooner, real, all) returns early
      and leaving_at(later, real, all) returns late {
    is_worth_no_more(late, early, prices)
  }

  trips.later_van_is_behind(real.route, real.trays, sooner, later, all)
  if trips.drive(real.route, real.trays, sooner, all) returns early
      and trips.drive(real.route, real.trays, later, all) returns late {
    scores_no_better(Run { ..real, trip: late }, Run { ..real, trip: early })
  }
}
