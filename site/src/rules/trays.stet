// Trays of mail, and the made-up load that each morning brings.
import random
import ./clock { Minute }
import ./mornings { Morning }
import ./town { District, Route, Street, Truck, streets_per_route }

// When a tray entered the stream at the plant, came off the sorter there, left by truck, reached
// the office, and was ready for its van.
pub data Journey { entered: Minute, sorted: Minute, loaded: Minute, arrived: Minute, ready: Minute }
  where entered <= sorted <= loaded <= arrived <= ready

// What's printed on a tray. All of its pieces are for one street of one route.
pub data Label {
  code: Text,
  route: Int,
  district: District,
  street: Street,
  truck: Truck,
  pieces: Size,
}

// A tray that's due to enter the stream.
pub data Posting { label: Label, enters: Minute }

pub data Tray { label: Label, journey: Journey }

// What a tray was posted as.
pub spec fn Tray.posting(self) -> Posting { Posting { label: @label, enters: @journey.entered } }

pub spec fn as_posted(mail: [Tray]) -> [Posting] { mail.map(tray => tray.posting()) }

pub spec fn pieces_due_by(posted: [Posting], now: Minute) -> Int {
  posted.sum(posting => if posting.enters <= now { posting.label.pieces } else { 0 })
}

proof fn order_does_not_change_what_is_due(a: [Posting], b: [Posting], now: Minute) {
  about pieces_due_by(a, now), pieces_due_by(b, now)

  require is_permutation(a, b)

  claim pieces_due_by(a, now) == pieces_due_by(b, now)
}

// The plant stops taking a truck's mail this many minutes before that truck is due to leave.
const plant_deadline_minutes = 17

// The setbacks play no part in this, so a forecast has the same trays as the real day.
pub fn postings(morning: Morning) -> List<Posting> {
  claim every posting in result { 1 <= posting.label.route <= town.routes.size }

  proof town.routes_are_numbered_in_order()
  town.routes.flat_map(route => postings_for(route, morning))
}

fn postings_for(route: Route, morning: Morning) -> List<Posting> {
  claim every posting in result { posting.label.route == route.number }

  var rng = random.stream(morning.seed, route.number), made = List<Posting>()
  loads = [
    (Truck.dawn, streets_per_route),
    (route.district.truck, rng.between(3, 5)),
    (Truck.last, route.last_trays - rng.below(2)),
  ]
  for (truck, tray_count) in loads {
    first_street = rng.below(streets_per_route)
    for index in 0..tray_count {
      label = Label {
        code: "{route.number.zero_pad(2)}-{(made.size + 1).zero_pad(2)}",
        route: route.number,
        district: route.district,
        street: (first_street + index) % streets_per_route,
        truck,
        pieces: route.tray_size * rng.between(70, 130) * morning.volume / 10_000,
      }

      made.push(Posting { label, enters: truck.leaves - plant_deadline_minutes - rng.below(40) })
    }
  }

  made
}
