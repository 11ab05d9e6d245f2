// Why a cut-off's changes only matter from their own minutes on.
part of holds

proof fn changes_are_in_order(hold: Hold) {
  claim every later in 0..hold.changes.size {
    every earlier in 0..later { hold.changes[earlier].given < hold.changes[later].given }
  }
}

proof fn waits_as_it_stood(real: Run, hold: Hold?, minute: Minute, now: Minute) {
  require minute <= now
  claim if real.trip.departs <= minute {
    is_kept_waiting(real, hold, minute) == is_kept_waiting(real, as_it_stood(hold, now), minute)
  }
}

spec fn runs_look_the_same(
  real: Run,
  one: Hold?,
  other: Hold?,
  setbacks: [Setback],
  now: Minute,
) -> Bool {
  if held_run(real, one, setbacks) returns a and held_run(real, other, setbacks) returns b {
    looks_the_same(a, b, now)
  }
}

// Either both vans are still in the yard, or they left at the same minute.
proof fn later_orders_change_nothing(
  real: Run,
  one: Hold?,
  other: Hold?,
  setbacks: [Setback],
  now: Minute,
) {
  require as_it_stood(one, now) == as_it_stood(other, now)
  claim runs_look_the_same(real, one, other, setbacks, now)

  if held_run(real, one, setbacks) returns a and held_run(real, other, setbacks) returns b {
    left = min(a.trip.departs, b.trip.departs)
    if left <= now {
      waits_as_it_stood(real, one, left, now)
      waits_as_it_stood(real, other, left, now)

      // By the time that one left, both had been told the same.
      prove a.trip.departs == b.trip.departs
    }
  }
}

// `after` has the change, and all that `before` had from other minutes, and nothing else.
spec fn is_changed_by(change: Cutoff, after: Hold, before: Hold) -> Bool {
  after.decided == before.decided
    and after.sent == before.sent
    and after.cutoff
      == (if (before.cutoff?.given else change.given) == change.given {
        some(change)
      } else {
        before.cutoff
      })
    and (after.cutoff == change or after.changes.has(change))
    and (every other in before.changes { other.given == change.given or after.changes.has(other) })
    and (every other in after.changes { other == change or before.changes.has(other) })
}

pub proof fn change_comes_into_force(change: Cutoff, after: Hold, before: Hold, due: Minute) {
  require is_changed_by(change, after, before) and not is_cut_off(before, due, change.given)
  claim is_in_force(change, after, due, change.given)
}

pub proof fn later_orders_are_hidden(changes: [Cutoff], earlier: Minute, now: Minute) {
  require earlier < now
  claim changes.filter(other => other.given <= now).filter(other => other.given <= earlier)
    == changes.filter(other => other.given <= earlier)
}
