// Trial holds, and the alternative day that follows from them.
import json { Json }
import ./clock { Minute, at, day_starts, last_call }
import ./days { Day, Run, count_ready_or_aboard }
import ./mornings { Morning }
import ./places { Place }
import ./setbacks { Setback }
import ./trays { pieces_due_by }
import ./trips

part saved_holds
part proofs/holds

// At `given`, the supervisor said "wait until `time`, then go".
pub data Cutoff { given: Minute, time: Minute } where given < time <= last_call

// When the supervisor told a van to wait, and when she gave up and sent it anyway, if she did.
// `cutoffs` has every time that it was given, oldest first, since a rewind has to show what the van
// had been told by then. `cutoff_at` finds the one that's in force.
pub data Hold { decided: Minute, sent: Minute? = none, cutoffs: List<Cutoff> = [] }
  where day_starts <= decided <= (sent else decided)
    and decided <= (cutoffs.first()?.given else decided)
    and (cutoffs.is_empty() or follow_in_order(cutoffs))

// A minute has one cut-off at most.
fn follow_in_order(cutoffs: [Cutoff]) -> Bool {
  every index in 1..cutoffs.size { cutoffs[index - 1].given < cutoffs[index].given }
}

pub fn Hold.is_full_wait(self) -> Bool { @sent is none and @cutoffs.is_empty() }

// The cut-off that's in force at `now`, for a van that's due out at `due`. An older saved hold can
// have a change from after its van was cut off, which comes too late to count.
pub fn Hold.cutoff_at(self, now: Minute, due: Minute) -> Cutoff? {
  claim (result is none) == (every cutoff in @cutoffs { now < cutoff.given })
  claim if result is some(found) { is_in_force(found, self, due, now) }
  claim every cutoff: Cutoff {
    if is_in_force(cutoff, self, due, now) { result == cutoff }
  }

  // It's the one that sends the van, right up to the next minute.
  claim every minute: Minute {
    if minute <= now + 1 {
      is_cut_off(self, due, minute) == (result is some(found) and max(due, found.time) <= minute)
    }
  }

  proof cutoffs_are_in_order(self)
  var current: Cutoff? = none
  for index, cutoff in @cutoffs {
    invariant current == (if index == 0 { none } else { some(@cutoffs[index - 1]) })
    invariant if current is some(last) {
      last.given <= now and not is_cut_off(self, due, last.given)
    }

    has_gone = current is some(last) and max(due, last.time) <= cutoff.given
    if now < cutoff.given or has_gone { break }
    current = cutoff
  }

  current
}

// The cut-off that a van ends up with, once every change has been made.
fn Hold.last_cutoff(self, due: Minute) -> Cutoff? { @cutoff_at(last_call, due) }

// Something that a van was told, with the minute when that was. Each time after its first cut-off
// is a change.
pub type Order = go(given: Minute) | cutoff(Cutoff) | change(Cutoff)

// What a hold comes to in the end: any order to go, and the cut-off that its van ends up with.
pub fn Hold.last_orders(self, due: Minute) -> List<Order> {
  var orders = List<Order>()
  if @sent is some(sent) { orders.push(:go(sent)) }
  if @last_cutoff(due) is some(cutoff) { orders.push(:cutoff(cutoff)) }
  orders
}

// The orders that were given later than `now`.
pub fn Hold.orders_ahead(self, now: Minute) -> List<Order> {
  claim every order: Order {
    result.has(order) == match order {
      :go(given) => @sent == given and now < given
      :cutoff(cutoff) | :change(cutoff) => @cutoffs.has(cutoff)
        and now < cutoff.given
        and (order is :cutoff(_)) == (@cutoffs.first() == cutoff)
    }
  }

  var ahead = List<Order>()
  if @sent is some(sent) and now < sent { ahead.push(:go(sent)) }
  ahead
    + @cutoffs.filter(cutoff => now < cutoff.given).map(cutoff => if @cutoffs.first() == cutoff {
      Order.cutoff(cutoff)
    } else {
      Order.change(cutoff)
    })
}

// A hold that was itself decided later than `now` is brought forward.
pub fn Hold.without_orders_ahead(self, now: Minute) -> Hold {
  require day_starts <= now
  claim result == (as_it_stood(self, now) else Hold { decided: now })

  is_sent = @sent is some(sent) and sent <= now
  Hold {
    decided: min(@decided, now),
    sent: if is_sent { @sent } else { none },
    cutoffs: @cutoffs.filter(cutoff => cutoff.given <= now),
  }
}

// Makes `latest` the last thing that a van has been told. It takes the place of any time from the
// same minute, and of any orders ahead.
pub fn Hold.with_time(self, latest: Cutoff) -> Hold {
  require day_starts <= latest.given
  claim result.decided == min(@decided, latest.given)
  claim result.sent == as_it_stood(self, latest.given)?.sent
  claim every cutoff: Cutoff {
    result.cutoffs.has(cutoff)
      == (cutoff == latest or (@cutoffs.has(cutoff) and cutoff.given < latest.given))
  }

  claim if @cutoffs.first() is some(first) and first.given <= latest.given {
    result.cutoffs.first()?.given == first.given
  }

  // It's in force at once, unless an earlier cut-off has already sent the van.
  claim every due: Minute {
    if not is_cut_off(self, due, latest.given) { is_in_force(latest, result, due, latest.given) }
  }

  claim every earlier: Minute {
    if earlier < latest.given { as_it_stood(result, earlier) == as_it_stood(self, earlier) }
  }

  before = @cutoffs.filter(cutoff => cutoff.given < latest.given)
  prove every earlier: Minute {
    if earlier < latest.given {
      (before + [latest]).filter(cutoff => cutoff.given <= earlier)
        == @cutoffs.filter(cutoff => cutoff.given <= earlier)
    }
  } by {
    if earlier < latest.given { earlier_cutoffs_are_kept(@cutoffs, latest, earlier) }
  }

  Hold { ..@without_orders_ahead(latest.given), cutoffs: before + [latest] }
}

// Whether a time that the van was given has come by `now`, and wasn't changed before it came.
spec fn is_cut_off(hold: Hold, due: Minute, now: Minute) -> Bool {
  any cutoff in hold.cutoffs { stands_until(cutoff, hold, due, now) }
}

spec fn stands_until(cutoff: Cutoff, hold: Hold, due: Minute, now: Minute) -> Bool {
  comes = max(due, cutoff.time)
  comes <= now and not (any change in hold.cutoffs { cutoff.given < change.given < comes })
}

// It had been given by `now`, before another had sent the van, and no change has replaced it since.
pub spec fn is_in_force(cutoff: Cutoff, hold: Hold, due: Minute, now: Minute) -> Bool {
  hold.cutoffs.has(cutoff)
    and cutoff.given <= now
    and not is_cut_off(hold, due, cutoff.given)
    and not (any change in hold.cutoffs {
      cutoff.given < change.given <= now and change.given < max(due, cutoff.time)
    })
}

// The hold on each route that has one, by the route's number.
pub type Holds = Map<Int, Hold>

// As much of a hold as had been decided by `now`.
pub spec fn as_it_stood(hold: Hold?, now: Minute) -> Hold? {
  made = try hold
  if now < made.decided { return none }
  Hold {
    decided: made.decided,
    sent: if made.sent is some(sent) and now < sent { none } else { made.sent },
    cutoffs: made.cutoffs.filter(cutoff => cutoff.given <= now),
  }
}

// When a van leaves, if it waits for all of its mail but gives up at `until`, or else at last call.
pub fn end_of_wait(run: Run, until: Minute) -> Minute {
  all_ready = run.trays.map(tray => tray.journey.ready).max() else run.trip.departs
  max(run.trip.departs, min(all_ready, min(until, last_call)))
}

// A held van gives up when it's sent, or its cut-off comes.
fn departure(run: Run, hold: Hold) -> Minute {
  cutoff = hold.last_cutoff(run.trip.departs)
  end_of_wait(run, min(hold.sent else last_call, cutoff?.time else last_call))
}

// When the trial's van leaves. A hold that came after it was due out makes no difference.
pub fn leaves_at(real: Run, hold: Hold) -> Minute {
  claim every now: Minute {
    (now < result) == (now < real.trip.departs or is_kept_waiting(real, hold, now))
  }

  if hold.decided < real.trip.departs { departure(real, hold) } else { real.trip.departs }
}

// Whether the trial's van has yet to leave.
pub fn is_in_yard(real: Run, hold: read Hold?, now: Minute) -> Bool {
  claim result == (now < real.trip.departs or is_kept_waiting(real, hold, now))

  if hold is some(made) { now < leaves_at(real, made) } else { now < real.trip.departs }
}

pub fn held_run(run: Run, hold: read Hold?, setbacks: [Setback]) -> Run {
  // A hold moves nothing but the van. It never sends one out early, or calls one back.
  claim identical(result.route, run.route) and identical(result.trays, run.trays)
  claim result.trip.departs >= run.trip.departs
  claim identical(result, run) or (hold is some(made) and made.decided < run.trip.departs)

  // A van that's left to wait takes every tray that's ready by its cut-off, or else by last call.
  claim if hold is some(made) and made.decided < run.trip.departs and made.sent is none {
    every tray in run.trays {
      if tray.journey.ready <= (made.last_cutoff(run.trip.departs)?.time else last_call) {
        result.trip.carries(tray)
      }
    }
  }

  // No van is kept late after its mail is ready, after it's sent, or past noon.
  claim if result.trip.departs > run.trip.departs {
    (any tray in run.trays { result.trip.departs <= tray.journey.ready })
      and (if hold?.sent is some(sent) { result.trip.departs <= sent })
      and result.trip.departs <= at(12, 0)
  }

  claim leaves_when_it_should(result, run, hold)

  decision = hold else return run
  if decision.decided >= run.trip.departs { return run }
  run.leaving_at(departure(run, decision), setbacks)
}

// Once it's due out, a van is in the yard for just those minutes when it has a reason to be.
spec fn leaves_when_it_should(tried: Run, real: Run, hold: Hold?) -> Bool {
  every now: Minute {
    (now < tried.trip.departs) == (now < real.trip.departs or is_kept_waiting(real, hold, now))
  }
}

// It was held in time, it hasn't been sent, neither its cut-off nor last call has come, and a tray
// is still missing.
spec fn is_kept_waiting(real: Run, hold: Hold?, now: Minute) -> Bool {
  made = hold else return false
  is_sent = made.sent is some(sent) and sent <= now
  made.decided < real.trip.departs
    and not is_sent
    and not is_cut_off(made, real.trip.departs, now)
    and now < last_call
    and (any tray in real.trays { now < tray.journey.ready })
}

// Returns the trial day. The recorded day is only read, so it can't be altered.
pub fn trial(recorded: Day, holds: Holds) -> Day {
  claim result.runs.size == recorded.runs.size
  claim identical(result.mail(), recorded.mail())

  // A route that isn't held is untouched, and one that is looks the same up to its decision.
  claim every index, run in recorded.runs {
    match holds.get(run.route.number) {
      none => identical(result.runs[index], run)
      some(hold) => every now: Minute {
        if now <= hold.decided { looks_the_same(result.runs[index], run, now) }
      }
    }
  }

  // Each van follows its own route's hold.
  claim every index, run in recorded.runs {
    leaves_when_it_should(result.runs[index], run, holds.get(run.route.number))
  }

  // Whatever the day brings, no van that's due out waits past the cut-off that's in force. If
  // that's due in the next minute, it's too late to change it.
  claim every index, run in recorded.runs {
    every now: Minute {
      if holds.get(run.route.number) is some(hold)
          and hold.cutoff_at(now, run.trip.departs) is some(cutoff)
          and max(run.trip.departs, cutoff.time) <= now + 1 {
        result.runs[index].trip.departs <= max(run.trip.departs, cutoff.time)
      }
    }
  }

  runs = recorded.runs.map(run => held_run(run, holds.get(run.route.number), recorded.setbacks))
  Day { ..recorded, runs }
}

// On any morning, with any holds, both days account for just the pieces that have been posted.
pub proof fn totals_match_the_post(morning: Morning, holds: Holds, now: Minute) {
  claim if trays.postings(morning) returns posted
      and days.record(morning) returns recorded
      and trial(recorded, holds) returns tried
      and recorded.census(now) returns real_counts
      and tried.census(now) returns trial_counts {
    real_counts.sum() == pieces_due_by(posted, now)
      and trial_counts.sum() == pieces_due_by(posted, now)
  }
}

// A row gives the trial's mail once its route is held, and only the real day's until then. Between
// them, the rows have just what the trial has ready to go and in its vans.
pub proof fn rows_add_up_to_the_trial(recorded: Day, holds: Holds, now: Minute, rows: [Int]) {
  require rows.size == recorded.runs.size
  claim if trial(recorded, holds) returns tried
      and tried.census(now) returns counts
      and (every index, real in recorded.runs {
        is_held = as_it_stood(holds.get(real.route.number), now) is not none
        rows[index] == count_ready_or_aboard(if is_held { tried.runs[index] } else { real }, now)
      }) {
    rows.sum() == counts[Int(Place.ready)] + counts[Int(Place.van)]
  }

  if trial(recorded, holds) returns tried {
    prove every index, real in recorded.runs {
      if as_it_stood(holds.get(real.route.number), now) is none {
        count_ready_or_aboard(real, now) == count_ready_or_aboard(tried.runs[index], now)
      }
    }
  }
}

// A held van meets the same streets and weather as the real one, so a hold that doesn't delay it
// gains and costs nothing.
pub proof fn no_delay_no_difference(real: Run, hold: Hold?, setbacks: [Setback]) {
  claim if trips.drive(real.route, real.trays, real.trip.departs, setbacks) returns trip
      and identical(real.trip, trip)
      and held_run(real, hold, setbacks) returns tried
      and tried.trip.departs == real.trip.departs {
    identical(tried, real)
  }
}

// What a trial shows at any minute depends only on what had been decided by then.
pub proof fn later_decisions_change_nothing(one: Holds, other: Holds, now: Minute) {
  require every route: Int {
    as_it_stood(one.get(route), now) == as_it_stood(other.get(route), now)
  }

  claim trials_look_the_same(one, other, now)

  prove every recorded: Day {
    every real in recorded.runs {
      runs_look_the_same(
        real,
        one.get(real.route.number),
        other.get(real.route.number),
        recorded.setbacks,
        now,
      )
    }
  } by {
    later_orders_change_nothing(
      real,
      one.get(real.route.number),
      other.get(real.route.number),
      recorded.setbacks,
      now,
    )
  }
}

// Whatever the recorded day is, no route looks different at `now` in the two trials.
pub spec fn trials_look_the_same(one: Holds, other: Holds, now: Minute) -> Bool {
  every recorded: Day {
    if trial(recorded, one) returns a and trial(recorded, other) returns b {
      every index in 0..recorded.runs.size { looks_the_same(a.runs[index], b.runs[index], now) }
    }
  }
}

// Every piece is in the same place, with the same overtime worked and the same collections missed.
spec fn looks_the_same(a: Run, b: Run, now: Minute) -> Bool {
  identical(a.route, b.route)
    and identical(a.trays, b.trays)
    and (every tray in a.trays {
      every place: Place {
        places.pieces_at(place, tray, a.trip, now) == places.pieces_at(place, tray, b.trip, now)
      }
    })
    and a.trip.overtime(now) == b.trip.overtime(now)
    and (every pickup in a.route.pickups {
      a.trip.has_missed(pickup, now) == b.trip.has_missed(pickup, now)
    })
}

// A score reads nothing that `looks_the_same` leaves out.
pub proof fn same_looks_score_the_same(a: Run, b: Run, now: Minute) {
  require looks_the_same(a, b, now)
  claim if a.score(now) returns one and b.score(now) returns other { one == other }
}

// Two runs that differ only in their trips can't be told apart while both vans are in the yard.
proof fn alike_until_one_leaves(a: Run, b: Run, now: Minute) {
  about looks_the_same

  require identical(a.route, b.route) and identical(a.trays, b.trays)
  require now < a.trip.departs and now < b.trip.departs

  claim looks_the_same(a, b, now)
}
