// The times at which a van could leave, and the best of them.
import ./clock { Minute, day_ends, last_call }
import ./days { Run, Score }
import ./places
import ./setbacks { Setback }
import ./trays { Tray }
import ./trips { Trip, is_behind }
import ./worth { Prices }

part proofs/choices

// `change` is against the real day, by night.
pub data Choice { leaves: Minute, back: Minute, change: Score }

fn leaving_at(leaves: Minute, real: Run, setbacks: [Setback]) -> Choice {
  tried = real.leaving_at(leaves, setbacks)
  Choice { leaves, back: tried.trip.back, change: tried.change_by_night(real) }
}

// A van that's in the yard can leave as soon as it's due out, or when one of its trays is ready.
pub fn open_at(now: Minute, real: Run, setbacks: [Setback]) -> List<Choice> {
  spec first = max(now, real.trip.departs)
  claim every choice in result { first <= choice.leaves <= last_call }
  claim every choice in result {
    leaving_at(choice.leaves, real, setbacks) returns _
      and identical(choice, leaving_at(choice.leaves, real, setbacks))
  }

  // Leaving at any other minute takes the same mail as an earlier choice.
  claim every minute in first..=last_call {
    any choice in result { nothing_comes(choice.leaves, minute, real) }
  }

  soonest = max(now, real.trip.departs)
  var open = List<Choice>()
  for leaves in soonest..=last_call {
    if leaves == soonest or real.trays.any(tray => tray.journey.ready == leaves) {
      open.push(leaving_at(leaves, real, setbacks))
    }
  }

  open
}

// The one that's worth most, or the earliest of equals.
pub fn best(open: [Choice], prices: Prices) -> Choice? {
  claim (result is none) == open.is_empty()
  claim if result is some(found) {
    open.has(found)
      and (every other in open {
        if prices.net(found.change) returns most and prices.net(other.change) returns net {
          net < most or (net == most and found.leaves <= other.leaves)
        }
      })
  }

  open.max_by(choice => (prices.net(choice.change), -choice.leaves))
}

// On the same news and prices, no minute at which a van could still leave is worth more than its
// best time, even one that isn't among its choices.
pub proof fn no_minute_beats_the_best(
  minute: Minute,
  now: Minute,
  real: Run,
  setbacks: [Setback],
  prices: Prices,
) {
  require now <= minute and real.trip.departs <= minute <= clock.at(12, 0)
  claim if open_at(now, real, setbacks) returns open
      and best(open, prices) returns found
      and leaving_at(minute, real, setbacks) returns other
      and prices.net(other.change) returns net {
    found is some(choice) and net <= prices.net(choice.change)
  }

  if open_at(now, real, setbacks) returns open
      and leaving_at(minute, real, setbacks) returns other {
    prove every choice in open {
      if nothing_comes(choice.leaves, minute, real) { is_worth_no_more(other, choice, prices) }
    } by {
      if nothing_comes(choice.leaves, minute, real) {
        waiting_for_nothing_never_pays(choice.leaves, minute, real, setbacks, prices)
      }
    }
  }
}
