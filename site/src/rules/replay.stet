// All that a replay remembers: the minute on its clock, and the decisions that have been made.
// Every figure is worked out afresh from those, so it can't matter how the minute was reached.
import ./clock { Minute, day_ends, day_starts, last_call }
import ./days { Run }
import ./holds { Cutoff, Hold, Holds, Order, as_it_stood, trials_look_the_same }
import ./town { Route }

pub type Replay { pub readonly now: Minute, pub readonly holds: Holds }
  claim day_starts <= @now <= day_ends
  // No van is sent before it's held.
  claim every _, hold in @holds { hold.decided <= (hold.sent else hold.decided) }
  // No decision is lost unless it's taken back.
  claim every method except [take_back, forget, overrule] { keeps_decisions(@holds, old @holds) }
  // Even then, no order to go or cut-off is lost unless the user has agreed.
  claim every method except [forget, overrule] {
    every route, was in old @holds { was.sent is none or @holds.get(route)?.sent is not none }
  }
  claim every method except [forget, overrule, change_cutoff, extend_cutoff] {
    every route, was in old @holds {
      was.cutoff is none
        or (@holds.get(route) is some(hold)
          and hold.cutoff == was.cutoff
          and hold.changes == was.changes)
    }
  }
  // A change to a cut-off replaces only what was said in that same minute.
  claim every method except [forget, overrule] { keeps_cutoffs(@holds, old @holds, @now) }
  // However a van is given a time, nothing that was decided later in the day is left to overrule
  // it.
  claim every method {
    every route, hold in @holds {
      was = (old @holds).get(route) else Hold { decided: @now }
      (hold.cutoff == was.cutoff and hold.changes == was.changes)
        or (hold.decided <= @now and has_no_orders_ahead(hold, @now))
    }
  }

pub fn Replay.new(time: Minute, take decided: Holds = Map()) -> Replay {
  claim if day_starts <= time <= day_ends { result.now == time }
  claim identical(result.holds, old decided)

  Replay { now: time.clamp(day_starts, day_ends), holds: decided }
}

// Playing, jumping and rewinding all come through here.
pub fn Replay.seek(edit self, time: Minute) {
  claim if day_starts <= time <= day_ends { @now == time }
  claim identical(@holds, old @holds)

  @now = time.clamp(day_starts, day_ends)
}

// Holds a route from this minute on, unless its van has left or is being held already. A hold
// that was decided later in the day is brought forward, and keeps any order to go or cut-off.
pub fn Replay.hold(edit self, route: Route) {
  claim @now == old @now

  // A decision is never backdated, and is only about its own route.
  claim every number, hold in @holds {
    (old @holds).get(number) == hold or (number == route.number and hold.decided == @now)
  }

  // It's recorded whenever it's allowed, and no other route loses its hold.
  claim if (old self).can_hold(route) {
    was = (old @holds).get(route.number) else Hold { decided: @now }
    @holds.get(route.number) == Hold { ..was, decided: @now }
  } else {
    identical(self, old self)
  }

  claim same_except(route.number, @holds, old @holds)
  claim past_is_unchanged(@holds, old @holds, @now)

  if not @can_hold(route) { return }
  made = @holds.get(route.number) else Hold { decided: @now }
  prove @now <= (made.sent else @now)  // So Hold's check can't fail.
  @holds[route.number] = Hold { ..copy made, decided: @now }
}

pub fn Replay.can_hold(self, route: Route) -> Bool {
  claim result == (@now < route.leaves and as_it_stood(@holds.get(route.number), @now) is none)

  is_held = @holds.get(route.number) is some(hold) and hold.decided <= @now
  @now < route.leaves and not is_held
}

// Tells a held van to stop waiting, unless it has been told already.
pub fn Replay.send(edit self, route: Int) {
  claim @now == old @now

  // The order bears the time on the clock. One that was given later in the day gives way to it.
  claim if as_it_stood((old @holds).get(route), @now) is some(made) and made.sent is none {
    (old @holds).get(route) is some(was) and @holds.get(route) == Hold { ..was, sent: @now }
  } else {
    identical(self, old self)
  }

  claim same_except(route, @holds, old @holds)
  claim past_is_unchanged(@holds, old @holds, @now)

  hold = @holds.get(route) else return
  is_sent = hold.sent is some(sent) and sent <= @now
  if hold.decided <= @now and not is_sent { @holds[route] = Hold { ..copy hold, sent: @now } }
}

// The cut-off that a route's row shows. `real` is its run on the real day.
pub fn Replay.cutoff(self, real: Run) -> Cutoff? {
  // From the minute that a van leaves, whatever sent it, it shows the one that was in force then.
  claim every left in day_starts..=@now {
    if @holds.get(real.route.number) is some(hold)
        and holds.is_in_yard(real, hold, left - 1)
        and not holds.is_in_yard(real, hold, left) {
      result == hold.cutoff_at(left, real.trip.departs)
    }
  }

  // Until then, it shows the one that's in force now.
  claim if holds.is_in_yard(real, @holds.get(real.route.number), @now) {
    result == @holds.get(real.route.number)?.cutoff_at(@now, real.trip.departs)
  }

  hold = try @holds.get(real.route.number)
  hold.cutoff_at(min(@now, holds.leaves_at(real, hold)), real.trip.departs)
}

// What a van was told later in the day. While there's any, it takes a new time only by `overrule`.
pub fn Replay.orders_ahead(self, route: Int) -> List<Order> {
  claim result.is_empty() == has_no_orders_ahead(@holds.get(route), @now)

  hold = @holds.get(route) else return []
  hold.orders_ahead(@now)
}

// Why a cut-off can't be given or changed, even with a yes.
pub type Refusal = too_soon | too_late | has_left | has_one(Cutoff) | has_none

pub fn Replay.time_refusal(self, time: Minute) -> Refusal? {
  if time > last_call { :too_late } else if time <= @now { :too_soon } else { none }
}

// Why a van can't take a new cut-off, whatever its time.
pub fn Replay.van_refusal(self, real: Run) -> Refusal? {
  if not holds.is_in_yard(real, @holds.get(real.route.number), @now) { return :has_left }
  :has_one(try @cutoff(real))
}

// Tells a van to wait until `time` at most, and holds it if it isn't held. Returns false if that's
// refused, or it has orders ahead.
pub fn Replay.cut_off(edit self, real: Run, time: Minute) -> Bool {
  spec was = (old @holds).get(real.route.number)
  claim @now == old @now
  claim result
    == (@now < time <= clock.at(12, 0)
      and holds.is_in_yard(real, was, @now)
      and was?.cutoff is none
      and has_no_orders_ahead(was, @now))

  claim if result {
    @holds.get(real.route.number) is some(hold)
      and hold.cutoff == Cutoff { given: @now, time }
      and hold.changes.is_empty()
      and hold.decided == (as_it_stood(was, @now)?.decided else @now)
      and hold.sent == was?.sent
  } else {
    identical(self, old self)
  }

  claim same_except(real.route.number, @holds, old @holds)
  claim past_is_unchanged(@holds, old @holds, @now)
  claim stood_the_same(@holds, old @holds, @now)

  if @van_refusal(real) is not none or @time_refusal(time) is not none { return false }
  if not @orders_ahead(real.route.number).is_empty() { return false }
  made = @holds.get(real.route.number) else Hold { decided: @now }
  @holds[real.route.number] = Hold {
    ..copy made,
    decided: min(made.decided, @now),
    cutoff: Cutoff { given: @now, time },
  }

  true
}

// Why a van's cut-off can't be changed, whatever the new time.
pub fn Replay.change_refusal(self, real: Run) -> Refusal? {
  if not holds.is_in_yard(real, @holds.get(real.route.number), @now) { return :has_left }
  if @cutoff(real) is none { :has_none } else { none }
}

// Gives a new time to the cut-off that a row shows, from this minute on. Returns false if that's
// refused, or it has orders ahead.
pub fn Replay.change_cutoff(edit self, real: Run, time: Minute) -> Bool {
  spec was = (old @holds).get(real.route.number)
  claim @now == old @now
  claim result
    == (@now < time <= clock.at(12, 0)
      and holds.is_in_yard(real, was, @now)
      and as_it_stood(was, @now)?.cutoff is not none
      and has_no_orders_ahead(was, @now))

  claim if result and (old self).cutoff(real)?.time != time {
    @cutoff(real) == Cutoff { given: @now, time }
      and @holds.get(real.route.number)?.decided == was?.decided
      and @holds.get(real.route.number)?.sent == was?.sent
  } else {
    identical(self, old self)
  }

  // A change never sends the van there and then.
  claim if result { holds.is_in_yard(real, @holds.get(real.route.number), @now) }
  claim same_except(real.route.number, @holds, old @holds)
  claim past_is_unchanged(@holds, old @holds, @now)
  claim stood_the_same(@holds, old @holds, @now)

  if @change_refusal(real) is not none or @time_refusal(time) is not none { return false }
  if not @orders_ahead(real.route.number).is_empty() { return false }
  if @cutoff(real)?.time == time { return true }
  hold = @holds.get(real.route.number) else panic("a van that has a cut-off is held")
  change = Cutoff { given: @now, time }
  changed = hold.with_time(change)
  proof holds.change_comes_into_force(change, changed, hold, real.trip.departs)
  @holds[real.route.number] = changed
  prove @cutoff(real) == change
  prove stood_the_same(@holds, old @holds, @now)
  proof same_decisions_same_past(@holds, old @holds, @now)
  true
}

pub fn ten_minutes_after(cutoff: Cutoff) -> Minute { min(cutoff.time + 10, last_call) }

// Why a van's cut-off can't have ten more minutes.
pub fn Replay.extension_refusal(self, real: Run) -> Refusal? {
  if @change_refusal(real) is some(why) { return why }
  cutoff = try @cutoff(real)
  if cutoff.time == last_call { :too_late } else { @time_refusal(ten_minutes_after(cutoff)) }
}

// Adds ten minutes to the cut-off that a row shows, stopping at last call, unless that's refused or
// it has orders ahead.
pub fn Replay.extend_cutoff(edit self, real: Run) {
  claim @now == old @now
  claim if (old self).cutoff(real) is some(was)
      and holds.is_in_yard(real, (old @holds).get(real.route.number), @now)
      and has_no_orders_ahead((old @holds).get(real.route.number), @now)
      and was.time < clock.at(12, 0)
      and @now < min(was.time + 10, clock.at(12, 0)) {
    @cutoff(real) is some(cutoff)
      and cutoff.given == @now
      and cutoff.time == min(was.time + 10, clock.at(12, 0))
  } else {
    identical(self, old self)
  }

  claim same_except(real.route.number, @holds, old @holds)
  claim past_is_unchanged(@holds, old @holds, @now)
  claim stood_the_same(@holds, old @holds, @now)

  if @cutoff(real) is some(cutoff) { _ = @change_cutoff(real, ten_minutes_after(cutoff)) }
}

// Forgets a van's orders ahead, and gives it `time` from this minute on. `agreed` is its hold as
// the user was asked about it. Returns false if another tab has changed that since, or it's
// refused.
pub fn Replay.overrule(edit self, real: Run, time: Minute, agreed: Hold) -> Bool {
  spec was = (old @holds).get(real.route.number)
  claim @now == old @now
  claim result
    == (was == agreed and @now < time <= clock.at(12, 0) and holds.is_in_yard(real, was, @now))

  claim if result {
    @cutoff(real) == Cutoff { given: @now, time }
      and @holds.get(real.route.number) is some(hold)
      and hold.decided == min(agreed.decided, @now)
      and hold.sent == as_it_stood(was, @now)?.sent
      and has_no_orders_ahead(hold, @now)
  } else {
    identical(self, old self)
  }

  // It forgets nothing from an earlier minute, and nothing of another route's.
  claim same_except(real.route.number, @holds, old @holds)
  claim past_is_unchanged(@holds, old @holds, @now)
  claim stood_the_same(@holds, old @holds, @now)

  if @holds.get(real.route.number) != agreed { return false }
  if not holds.is_in_yard(real, agreed, @now) or @time_refusal(time) is not none { return false }
  (kept, latest) = (agreed.without_orders_ahead(@now), Cutoff { given: @now, time })
  changed = kept.with_time(latest)
  proof holds.change_comes_into_force(latest, changed, kept, real.trip.departs)
  @holds[real.route.number] = changed
  prove @cutoff(real) == latest
  prove every earlier: Minute {
    if earlier < @now { as_it_stood(kept, earlier) == as_it_stood(agreed, earlier) }
  } by {
    if earlier < @now { holds.later_orders_are_hidden(agreed.changes, earlier, @now) }
  }

  prove stood_the_same(@holds, old @holds, @now)
  proof same_decisions_same_past(@holds, old @holds, @now)
  true
}

// Forgets a hold, as if it had never been tried, unless it has an order to go or a cut-off.
pub fn Replay.take_back(edit self, route: Int) {
  claim @now == old @now
  claim if (old @holds).get(route)?.sent is none and (old @holds).get(route)?.cutoff is none {
    not @holds.has(route)
  } else {
    identical(self, old self)
  }

  claim same_except(route, @holds, old @holds)
  claim if (old @holds).get(route) is some(hold) {
    past_is_unchanged(@holds, old @holds, hold.decided)
  }

  if @holds.get(route) is some(hold) and hold.is_full_wait() { _ = @holds.swap_remove(route) }
}

// Forgets the holds that the user has agreed to lose. One that has been made or changed since she
// was asked, in another tab, isn't among them.
pub fn Replay.forget(edit self, agreed: Holds) {
  claim @now == old @now
  claim every route: Int {
    was = (old @holds).get(route)
    if was == agreed.get(route) { not @holds.has(route) } else { @holds.get(route) == was }
  }

  claim every time: Minute {
    if (every _, hold in agreed { time <= hold.decided }) {
      past_is_unchanged(@holds, old @holds, time)
    }
  }

  @holds.retain((route, hold) => agreed.get(route) != hold)
}

// After a rewind, some decisions lie ahead. Projections mustn't see those.
pub fn Replay.decisions_so_far(self) -> Holds {
  claim every _, hold in result { hold.decided <= @now and (hold.sent else @now) <= @now }
  claim every _, hold in result { (hold.cutoff?.given else @now) <= @now }
  claim every _, hold in result {
    every change in hold.changes { change.given <= @now }
  }

  claim every route: Int { result.get(route) == as_it_stood(@holds.get(route), @now) }

  // Leaving them out makes no difference to the present.
  claim trials_look_the_same(result, @holds, @now)

  var made: Holds = Map()
  for route, hold in @holds {
    invariant every number: Int {
      made.get(number)
        == (if _rest.has(number) { none } else { as_it_stood(@holds.get(number), @now) })
    }

    if hold.decided <= @now { made[route] = hold.without_orders_ahead(@now) }
  }

  proof holds.later_decisions_change_nothing(made, @holds, @now)
  made
}

// Each van that was held still is, and each that was sent still is, by the same minute or sooner.
spec fn keeps_decisions(after: Holds, before: Holds) -> Bool {
  every route, was in before {
    after.get(route) is some(hold)
      and hold.decided <= was.decided
      and (if was.sent is some(sent) { hold.sent is some(still) and still <= sent })
  }
}

// Each cut-off still dates from the same minute, and has every time that it was given, unless that
// was at `now`.
spec fn keeps_cutoffs(after: Holds, before: Holds, now: Minute) -> Bool {
  every route, was in before {
    if was.cutoff is some(first) {
      after.get(route) is some(hold)
        and hold.cutoff?.given == first.given
        and (first.given == now or hold.cutoff == first)
        and (every change in was.changes { change.given == now or hold.changes.has(change) })
    }
  }
}

// The clock will come to no order in this hold that hasn't been given by `now`.
spec fn has_no_orders_ahead(hold: Hold?, now: Minute) -> Bool {
  made = hold else return true
  (made.sent else now) <= now
    and (made.cutoff?.given else now) <= now
    and (every change in made.changes { change.given <= now })
}

// No projection before `now` has changed, since those are made from the decisions as they stood.
spec fn stood_the_same(after: Holds, before: Holds, now: Minute) -> Bool {
  every earlier: Minute {
    every route: Int {
      if earlier < now {
        as_it_stood(after.get(route), earlier) == as_it_stood(before.get(route), earlier)
      }
    }
  }
}

proof fn same_decisions_same_past(after: Holds, before: Holds, now: Minute) {
  require stood_the_same(after, before, now)
  claim past_is_unchanged(after, before, now)

  prove every earlier: Minute {
    if earlier < now { trials_look_the_same(after, before, earlier) }
  } by {
    if earlier < now { holds.later_decisions_change_nothing(after, before, earlier) }
  }
}

// At every minute before `now`, the trial looks just as it did.
spec fn past_is_unchanged(after: Holds, before: Holds, now: Minute) -> Bool {
  every earlier: Minute {
    if earlier < now { trials_look_the_same(after, before, earlier) }
  }
}

spec fn same_except(route: Int, a: Holds, b: Holds) -> Bool {
  every other: Int { other == route or a.get(other) == b.get(other) }
}
