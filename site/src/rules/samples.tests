// Small, round-numbered samples, for tests whose answers are worked out by hand.
import ./clock { Minute, at }
import ./days { Day, Run }
import ./town { District, Pickup, Route, Street, Truck }
import ./trays { Journey, Label, Tray }
import ./trips
import ./worth { Prices }

pub fn label(
  pieces: Size,
  street: Street = 0,
  truck: Truck = :last,
  district: District = :harbor,
) -> Label {
  Label { code: "01-{pieces}", route: 1, district, street, truck, pieces }
}

// It enters at 06:00, is sorted at 06:10, leaves at 06:30, and arrives five minutes before `ready`.
pub fn tray(pieces: Size, street: Street, ready: Minute) -> Tray {
  journey = Journey {
    entered: at(6, 0),
    sorted: at(6, 10),
    loaded: at(6, 30),
    arrived: ready - 5,
    ready,
  }

  Tray { label: label(pieces, street), journey }
}

pub const bank = Pickup { name: "Bank", street: 1, closes: at(11, 30) }

// With no mail, it leaves at 08:30, spends an hour on each street from 08:40, and is back at 14:50.
pub const route = Route {
  number: 1,
  name: "Sample",
  district: :harbor,
  leaves: at(8, 30),
  drive: 10,
  walk: 60,
  tray_size: 100,
  last_trays: 1,
  pickups: [bank],
}

// One tray is in time for that route's van, and two are late.
pub const load: List<Tray> = [
  tray(200, 0, at(7, 0)), tray(100, 0, at(9, 0)), tray(400, 5, at(10, 0)),
]

pub fn day() -> Day {
  Day {
    setbacks: [],
    runs: [Run { route, trays: load, trip: trips.drive(route, load, route.leaves, []) }],
  }
}

pub const some_prices = [
  Prices {},
  Prices { piece_cents: 0 },
  Prices { piece_cents: 60, overtime_dollars: 0, missed_dollars: 0 },
  Prices { piece_cents: 4, overtime_dollars: 120, missed_dollars: 150 },
]
