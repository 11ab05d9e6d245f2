// A van's trip around its route, and the overtime and missed collections that it runs up.
import ./clock { Minute, dusk, evening_truck, shift_ends }
import ./setbacks { Setback }
import ./town { Pickup, Route, Street, streets_per_route }
import ./trays { Tray }

part proofs/trips

const pieces_delivered_a_minute = 20

// The time that a carrier needs on one street. It's cut short, or never begun, at `turns_back`.
pub data Visit { from: Minute, until: Minute } where from < until

pub type Trip {
  pub readonly departs: Minute,
  pub readonly visits: List<Visit>,
  pub readonly turns_back: Minute,
  pub readonly back: Minute,
}
  claim @visits.size == streets_per_route
  claim every visit in @visits { @departs <= visit.from }
  claim @departs <= @turns_back <= @back

// The van takes every tray that's ready when it leaves, and the more it takes the longer it's out.
pub fn drive(route: Route, trays: [Tray], departs: Minute, setbacks: [Setback]) -> Trip {
  claim result.departs == departs
  claim follows_route(result, route, trays, setbacks)

  var visits = List<Visit>(), time = departs + route.drive
  for street in 0..streets_per_route {
    until = time + time_on_street(route, pieces_aboard(street, trays, departs), time, setbacks)
    visits.push(Visit { from: time, until })
    time = until
  }

  turns_back = min(time, max(dusk, departs))
  Trip { departs, visits, turns_back, back: turns_back + route.drive }
}

fn pieces_aboard(street: Int, trays: [Tray], departs: Minute) -> Int {
  aboard = trays.filter(tray => tray.label.street == street and tray.journey.ready <= departs)
  aboard.sum(tray => tray.label.pieces)
}

// A street's pace is set as it's begun, so that later news can't change scans already made.
fn time_on_street(route: Route, pieces: Int, start: Minute, all: [Setback]) -> Int {
  met = setbacks.known_at(all, start)
    .filter(setback => setback.slows(:streets, route.district.truck, route.district))
  usual = route.walk + pieces.ceil_div(pieces_delivered_a_minute)
  max(1, setbacks.time_taken(start, usual, met))
}

pub fn Trip.carries(self, tray: Tray) -> Bool { tray.journey.ready <= @departs }

// Returns when the carrier gets to the end of a street, or none if dusk comes first.
pub fn Trip.finishes(self, street: Street) -> Minute? {
  until = @visits[street].until
  if until <= @turns_back { until } else { none }
}

// The minutes of overtime that have been worked by `now`.
pub fn Trip.overtime(self, now: Minute) -> Int { max(min(now, @back), shift_ends) - shift_ends }

pub type Collection = made | customer_closed | missed_evening_truck

// Returns how a pickup turns out, and the minute at which that's settled. However late a customer
// stays open, it's settled by the time that the evening truck goes.
pub fn Trip.collection(self, pickup: Pickup) -> (Collection, Minute) {
  is_in_time = @finishes(pickup.street) is some(reached) and reached <= pickup.closes
  if not is_in_time { return (:customer_closed, min(pickup.closes, evening_truck)) }
  if @back > evening_truck { return (:missed_evening_truck, evening_truck) }
  (:made, @back)
}

pub fn Trip.has_missed(self, pickup: Pickup, now: Minute) -> Bool {
  (outcome, settled) = @collection(pickup)
  outcome != :made and settled <= now
}
