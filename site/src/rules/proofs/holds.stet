// Why a cut-off's changes only matter from their own minutes on.
part of holds

proof fn cutoffs_are_in_order(hold: Hold) {
  claim every later in 0..hold.cutoffs.size {
    every earlier in 0..later { hold.cutoffs[earlier].given < hold.cutoffs[later].given }
  }
}

proof fn waits_as_it_stood(real: Run, hold: Hold?, minute: Minute, now: Minute) {
  require minute <= now
  claim if real.trip.departs <= minute {
    is_kept_waiting(real, hold, minute) == is_kept_waiting(real, as_it_stood(hold, now), minute)
  }
}

spec fn runs_look_the_same(
  real: Run,
  one: Hold?,
  other: Hold?,
  setbacks: [Setback],
  now: Minute,
) -> Bool {
  if held_run(real, one, setbacks) returns a and held_run(real, other, setbacks) returns b {
    looks_the_same(a, b, now)
  }
}

// Either both vans are still in the yard, or they left at the same minute.
proof fn later_orders_change_nothing(
  real: Run,
  one: Hold?,
  other: Hold?,
  setbacks: [Setback],
  now: Minute,
) {
  require as_it_stood(one, now) == as_it_stood(other, now)
  claim runs_look_the_same(real, one, other, setbacks, now)

  if held_run(real, one, setbacks) returns a and held_run(real, other, setbacks) returns b {
    left = min(a.trip.departs, b.trip.departs)
    if left <= now {
      waits_as_it_stood(real, one, left, now)
      waits_as_it_stood(real, other, left, now)

      // By the time that one left, both had been told the same.
      prove a.trip.departs == b.trip.departs
    }
  }
}

proof fn earlier_cutoffs_are_kept(cutoffs: [Cutoff], latest: Cutoff, earlier: Minute) {
  require earlier < latest.given
  claim (cutoffs.filter(other => other.given < latest.given) + [latest]).filter(
    other => other.given <= earlier
  ) == cutoffs.filter(other => other.given <= earlier)
}
