// Sums up how a day's mail reaches the office.
import ./clock { Minute }
import ./days { Day }
import ./town { Truck }

// `rest_arrives` is later than `arrives` if some of the load went astray.
pub data Arrival { key truck: Truck, leaves: Minute, arrives: Minute, rest_arrives: Minute }

pub fn Arrival.due(self) -> Minute { @truck.leaves + @truck.drive }

pub fn of_trucks(day: Day) -> List<Arrival> {
  mail = day.runs.flat_map(run => run.trays)
  Truck.all.filter_map(truck => {
    journeys = mail.filter(tray => tray.label.truck == truck).map(tray => tray.journey)
    first = try journeys.min_by(journey => journey.arrived)
    last = try journeys.max_by(journey => journey.arrived)
    Arrival { truck, leaves: first.loaded, arrives: first.arrived, rest_arrives: last.arrived }
  })
}

// The mail that misses its vans, and when the last of it is ready.
pub data Shortfall { routes: Int, pieces: Int, ready: Minute }

pub fn shortfall(day: Day) -> Shortfall? {
  short = day.runs.filter(run => run.short_by() > 0)
  ready = try short.flat_map(run => run.trays.map(tray => tray.journey.ready)).max()
  Shortfall { routes: short.size, pieces: short.sum(run => run.short_by()), ready }
}
