// A van that leaves later with the same mail is never ahead.
part of trips

// Each street is begun as the one before it ends, and takes as long as its mail needs.
spec fn follows_route(trip: Trip, route: Route, trays: [Tray], setbacks: [Setback]) -> Bool {
  (every street, visit in trip.visits {
    visit.from
        == (if street == 0 { trip.departs + route.drive } else { trip.visits[street - 1].until })
      and pieces_aboard(street, trays, trip.departs) returns _
      and time_on_street(
        route,
        pieces_aboard(street, trays, trip.departs),
        visit.from,
        setbacks,
      ) returns _
      and visit.until
        == visit.from
          + time_on_street(route, pieces_aboard(street, trays, trip.departs), visit.from, setbacks)
  })
    and trip.turns_back == min(trip.visits[streets_per_route - 1].until, max(dusk, trip.departs))
    and trip.back == trip.turns_back + route.drive
}

// `late` gets nowhere sooner than `early`, and only works on after it if `early` had finished.
pub spec fn is_behind(late: Trip, early: Trip) -> Bool {
  early.back <= late.back
    and early.turns_back <= dusk
    and (every street in 0..streets_per_route {
      early.visits[street].from <= late.visits[street].from
        and early.visits[street].until <= late.visits[street].until
        and (late.turns_back <= early.turns_back or early.visits[street].until <= early.turns_back)
    })
}

proof fn later_street_ends_no_sooner(
  route: Route,
  pieces: Int,
  start: Minute,
  later: Minute,
  all: [Setback],
) {
  require start <= later
  claim if time_on_street(route, pieces, start, all) returns a
      and time_on_street(route, pieces, later, all) returns b {
    start + a <= later + b
  }

  if setbacks.known_at(all, start) returns few
      and setbacks.known_at(all, later) returns more
      and time_on_street(route, pieces, start, all) returns _ {
    setbacks.later_job_ends_no_sooner(
      start,
      later,
      route.walk + pieces.ceil_div(pieces_delivered_a_minute),
      few.filter(setback => setback.slows(:streets, route.district.truck, route.district)),
      more.filter(setback => setback.slows(:streets, route.district.truck, route.district)),
    )
  }
}

proof fn stays_behind(
  street: Street,
  late: Trip,
  early: Trip,
  route: Route,
  trays: [Tray],
  all: [Setback],
) {
  require follows_route(early, route, trays, all) and follows_route(late, route, trays, all)
  require early.departs <= late.departs
  require every tray in trays { not early.departs < tray.journey.ready <= late.departs }
  claim early.visits[street].from <= late.visits[street].from
  claim early.visits[street].until <= late.visits[street].until

  if street > 0 { stays_behind(street - 1, late, early, route, trays, all) }
  if pieces_aboard(street, trays, early.departs) returns pieces {
    later_street_ends_no_sooner(
      route,
      pieces,
      early.visits[street].from,
      late.visits[street].from,
      all,
    )
  }
}

pub proof fn later_van_is_behind(
  route: Route,
  trays: [Tray],
  sooner: Minute,
  later: Minute,
  all: [Setback],
) {
  require sooner <= later <= dusk
  require every tray in trays { not sooner < tray.journey.ready <= later }
  claim if drive(route, trays, sooner, all) returns early
      and drive(route, trays, later, all) returns late {
    is_behind(late, early)
  }

  if drive(route, trays, sooner, all) returns early
      and drive(route, trays, later, all) returns late {
    prove every street in 0..streets_per_route {
      early.visits[street].from <= late.visits[street].from
        and early.visits[street].until <= late.visits[street].until
    } by {
      stays_behind(street, late, early, route, trays, all)
    }
  }
}
