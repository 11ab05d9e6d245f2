// The times at which a van could leave, and the best of them.
import ./clock { Minute, day_ends, last_call }
import ./days { Run, Score }
import ./setbacks { Setback }
import ./trips
import ./worth { Prices }

// `change` is against the real day, by night.
pub data Choice { leaves: Minute, back: Minute, change: Score }

fn leaving_at(leaves: Minute, real: Run, setbacks: [Setback]) -> Choice {
  tried = Run { ..real, trip: trips.drive(real.route, real.trays, leaves, setbacks) }
  Choice {
    leaves,
    back: tried.trip.back,
    change: tried.score(day_ends).minus(real.score(day_ends)),
  }
}

// A van that's in the yard can leave as soon as it's due out, or when one of its trays is ready.
pub fn open_at(now: Minute, real: Run, setbacks: [Setback]) -> List<Choice> {
  soonest = max(now, real.trip.departs)
  var open = List<Choice>()
  for leaves in soonest..=last_call {
    if leaves == soonest or real.trays.any(tray => tray.journey.ready == leaves) {
      open.push(leaving_at(leaves, real, setbacks))
    }
  }

  open
}

// The one that's worth most, or the earliest of equals.
pub fn best(open: [Choice], prices: Prices) -> Choice? {
  open.max_by(choice => (prices.net(choice.change), -choice.leaves))
}
