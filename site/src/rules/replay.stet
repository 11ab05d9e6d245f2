// All that a replay remembers: the minute on its clock, and the decisions that have been made.
// Every figure is worked out afresh from those, so it can't matter how the minute was reached.
import ./clock { Minute, day_ends, day_starts, last_call }
import ./days { Run }
import ./holds { Cutoff, Hold, Holds, as_it_stood, trials_look_the_same }
import ./town { Route }

pub type Replay { pub readonly now: Minute, pub readonly holds: Holds }
  claim day_starts <= @now <= day_ends
  // No van is sent before it's held.
  claim every _, hold in @holds { hold.decided <= (hold.sent else hold.decided) }
  // No hold or order to go is lost or put off, unless it's taken back, forgotten or overruled.
  claim every method except [take_back, forget, overrule] { keeps_decisions(@holds, old @holds) }
  // Only `forget` and `overrule`, which take a yes, can lose an order to go.
  claim every method except [forget, overrule] {
    every route, was in old @holds { was.sent is none or @holds.get(route)?.sent is not none }
  }
  // Apart from those, only giving a time touches a van's cut-offs.
  claim every method except [forget, overrule, give_time] {
    every route, was in old @holds {
      was.cutoffs.is_empty() or (@holds.get(route) is some(hold) and hold.cutoffs == was.cutoffs)
    }
  }
  // Even that replaces only what was said in that same minute.
  claim every method except [forget, overrule] { keeps_cutoffs(@holds, old @holds, @now) }
  // However a van is given a time, nothing that was decided later in the day is left to overrule
  // it.
  claim every method {
    every route, hold in @holds {
      was = (old @holds).get(route) else Hold { decided: @now }
      hold.cutoffs == was.cutoffs or (hold.decided <= @now and has_no_orders_ahead(hold, @now))
    }
  }

pub fn Replay.new(time: Minute, take decided: Holds = Map()) -> Replay {
  claim if day_starts <= time <= day_ends { result.now == time }
  claim identical(result.holds, old decided)

  Replay { now: time.clamp(day_starts, day_ends), holds: decided }
}

// Playing, jumping and rewinding all come through here.
pub fn Replay.seek(edit self, time: Minute) {
  claim if day_starts <= time <= day_ends { @now == time }
  claim identical(@holds, old @holds)

  @now = time.clamp(day_starts, day_ends)
}

// Holds a route from this minute on, unless its van has left or is being held already. A hold
// that was decided later in the day is brought forward, and keeps any order to go or cut-off.
pub fn Replay.hold(edit self, route: Route) {
  claim @now == old @now

  // A decision is never backdated, and is only about its own route.
  claim every number, hold in @holds {
    (old @holds).get(number) == hold or (number == route.number and hold.decided == @now)
  }

  // It's recorded whenever it's allowed, and no other route loses its hold.
  claim if (old self).can_hold(route) {
    was = (old @holds).get(route.number) else Hold { decided: @now }
    @holds.get(route.number) == Hold { ..was, decided: @now }
  } else {
    identical(self, old self)
  }

  claim same_except(route.number, @holds, old @holds)
  claim past_is_unchanged(@holds, old @holds, @now)

  if not @can_hold(route) { return }
  made = @holds.get(route.number) else Hold { decided: @now }
  prove @now <= (made.sent else @now)  // So Hold's check can't fail.
  @holds[route.number] = Hold { ..copy made, decided: @now }
}

pub fn Replay.can_hold(self, route: Route) -> Bool {
  claim result == (@now < route.leaves and as_it_stood(@holds.get(route.number), @now) is none)

  is_held = @holds.get(route.number) is some(hold) and hold.decided <= @now
  @now < route.leaves and not is_held
}

// Tells a held van to stop waiting, unless it has been told already.
pub fn Replay.send(edit self, route: Int) {
  claim @now == old @now

  // The order bears the time on the clock. One that was given later in the day gives way to it.
  claim if as_it_stood((old @holds).get(route), @now) is some(made) and made.sent is none {
    (old @holds).get(route) is some(was) and @holds.get(route) == Hold { ..was, sent: @now }
  } else {
    identical(self, old self)
  }

  claim same_except(route, @holds, old @holds)
  claim past_is_unchanged(@holds, old @holds, @now)

  hold = @holds.get(route) else return
  is_sent = hold.sent is some(sent) and sent <= @now
  if hold.decided <= @now and not is_sent { @holds[route] = Hold { ..copy hold, sent: @now } }
}

// The cut-off that a route's row shows. `real` is its run on the real day.
pub fn Replay.cutoff_shown(self, real: Run) -> Cutoff? {
  // From the minute that a van leaves, whatever sent it, it shows the one that was in force then.
  claim every left in day_starts..=@now {
    if @holds.get(real.route.number) is some(hold)
        and holds.is_in_yard(real, hold, left - 1)
        and not holds.is_in_yard(real, hold, left) {
      result == hold.cutoff_at(left, real.trip.departs)
    }
  }

  // Until then, it shows the one that's in force now.
  claim if holds.is_in_yard(real, @holds.get(real.route.number), @now) {
    result == @holds.get(real.route.number)?.cutoff_at(@now, real.trip.departs)
  }

  hold = try @holds.get(real.route.number)
  hold.cutoff_at(min(@now, holds.leaves_at(real, hold)), real.trip.departs)
}

// Whether a van was told anything later in the day.
pub fn Replay.has_orders_ahead(self, route: Int) -> Bool {
  claim result == not has_no_orders_ahead(@holds.get(route), @now)

  @holds.get(route) is some(hold) and not hold.orders_ahead(@now).is_empty()
}

// The ways to give a van a time: its first cut-off, a change to the one that its row shows, or ten
// more minutes on that one.
pub type Request = first(Minute) | change(Minute) | ten_more

// Why a van can't be given a time, even with a yes.
pub type Refusal = too_soon | too_late | has_left | has_one(Cutoff) | has_none

// A time needs a yes if the van has orders ahead, and is then given by `overrule`.
pub type Answer = granted(Minute) | refused(Refusal) | needs_a_yes(Minute)

// Decides whether a time is given, refused or asked about. `real` is the van's run on the real day.
pub fn Replay.answer(self, real: Run, request: Request) -> Answer {
  spec hold = @holds.get(real.route.number)
  claim match result {
    :granted(time) => is_allowed(self, real, request, time) and has_no_orders_ahead(hold, @now)
    :needs_a_yes(time) =>
      is_allowed(self, real, request, time) and not has_no_orders_ahead(hold, @now)
    :refused(_) => every time: Minute { not is_allowed(self, real, request, time) }
  }

  if not holds.is_in_yard(real, @holds.get(real.route.number), @now) { return :refused(:has_left) }
  time = match (request, @cutoff_shown(real)) {
    (:first(asked), none) | (:change(asked), some(_)) => asked
    (:first(_), some(cutoff)) => return :refused(:has_one(cutoff))
    (:ten_more, some(cutoff)) if cutoff.time == last_call => return :refused(:too_late)
    (:ten_more, some(cutoff)) => min(cutoff.time + 10, last_call)
    (_, none) => return :refused(:has_none)
  }

  if @time_refusal(time) is some(why) { return :refused(why) }
  if @has_orders_ahead(real.route.number) { :needs_a_yes(time) } else { :granted(time) }
}

// Why no van could be given this time.
pub fn Replay.time_refusal(self, time: Minute) -> Refusal? {
  if time > last_call { :too_late } else if time <= @now { :too_soon } else { none }
}

// Gives a van the time that's asked for, from this minute on, if that's granted. A first cut-off
// also holds the route.
pub fn Replay.give_time(edit self, real: Run, request: Request) -> Answer {
  spec was = (old @holds).get(real.route.number)
  claim @now == old @now
  claim result == (old self).answer(real, request)

  // Nothing changes unless the time is granted, and is new to the van.
  claim if result is :granted(time) and (old self).cutoff_shown(real)?.time != time {
    @cutoff_shown(real) == Cutoff { given: @now, time }
      and @holds.get(real.route.number) is some(hold)
      and hold.decided == (as_it_stood(was, @now)?.decided else @now)
      and hold.sent == was?.sent
  } else {
    identical(self, old self)
  }

  // A first cut-off never takes the place of another.
  claim if request is :first(time) and result is :granted(_) {
    has_no_cutoff(was)
      and @holds.get(real.route.number) is some(hold)
      and hold.cutoffs == [Cutoff { given: @now, time }]
  }

  // A time never sends the van there and then.
  claim if result is :granted(_) { holds.is_in_yard(real, @holds.get(real.route.number), @now) }
  claim same_except(real.route.number, @holds, old @holds)
  claim past_is_unchanged(@holds, old @holds, @now)
  claim stood_the_same(@holds, old @holds, @now)

  answer = @answer(real, request)
  if answer is :granted(time) and @cutoff_shown(real)?.time != time {
    hold = @holds.get(real.route.number) else Hold { decided: @now }
    @holds[real.route.number] = hold.with_time(Cutoff { given: @now, time })
    proof same_decisions_same_past(@holds, old @holds, @now)
  }

  answer
}

// Forgets a van's orders ahead, and gives it `time` from this minute on. `agreed` is its hold as
// the user was asked about it. Returns false if another tab has changed that since, or it's
// refused.
pub fn Replay.overrule(edit self, real: Run, time: Minute, agreed: Hold) -> Bool {
  spec was = (old @holds).get(real.route.number)
  claim @now == old @now
  claim result
    == (was == agreed and @now < time <= clock.at(12, 0) and holds.is_in_yard(real, was, @now))

  claim if result {
    @cutoff_shown(real) == Cutoff { given: @now, time }
      and @holds.get(real.route.number) is some(hold)
      and hold.decided == min(agreed.decided, @now)
      and hold.sent == as_it_stood(was, @now)?.sent
      and has_no_orders_ahead(hold, @now)
  } else {
    identical(self, old self)
  }

  // It forgets nothing from an earlier minute, and nothing of another route's.
  claim same_except(real.route.number, @holds, old @holds)
  claim past_is_unchanged(@holds, old @holds, @now)
  claim stood_the_same(@holds, old @holds, @now)

  if @holds.get(real.route.number) != agreed { return false }
  if not holds.is_in_yard(real, agreed, @now) or @time_refusal(time) is not none { return false }
  @holds[real.route.number] = agreed.with_time(Cutoff { given: @now, time })
  prove stood_the_same(@holds, old @holds, @now)
  proof same_decisions_same_past(@holds, old @holds, @now)
  true
}

// Forgets a hold, as if it had never been tried, unless it has an order to go or a cut-off.
pub fn Replay.take_back(edit self, route: Int) {
  claim @now == old @now
  claim if (old @holds).get(route)?.sent is none and has_no_cutoff((old @holds).get(route)) {
    not @holds.has(route)
  } else {
    identical(self, old self)
  }

  claim same_except(route, @holds, old @holds)
  claim if (old @holds).get(route) is some(hold) {
    past_is_unchanged(@holds, old @holds, hold.decided)
  }

  if @holds.get(route) is some(hold) and hold.is_full_wait() { _ = @holds.swap_remove(route) }
}

// Forgets the holds that the user has agreed to lose. One that has been made or changed since she
// was asked, in another tab, isn't among them.
pub fn Replay.forget(edit self, agreed: Holds) {
  claim @now == old @now
  claim every route: Int {
    was = (old @holds).get(route)
    if was == agreed.get(route) { not @holds.has(route) } else { @holds.get(route) == was }
  }

  claim every time: Minute {
    if (every _, hold in agreed { time <= hold.decided }) {
      past_is_unchanged(@holds, old @holds, time)
    }
  }

  @holds.retain((route, hold) => agreed.get(route) != hold)
}

// After a rewind, some decisions lie ahead. Projections mustn't see those.
pub fn Replay.decisions_so_far(self) -> Holds {
  claim every route: Int { result.get(route) == as_it_stood(@holds.get(route), @now) }

  // Leaving them out makes no difference to the present.
  claim trials_look_the_same(result, @holds, @now)

  var made: Holds = Map()
  for route, hold in @holds {
    invariant every number: Int {
      made.get(number)
        == (if _rest.has(number) { none } else { as_it_stood(@holds.get(number), @now) })
    }

    if hold.decided <= @now { made[route] = hold.without_orders_ahead(@now) }
  }

  proof holds.later_decisions_change_nothing(made, @holds, @now)
  made
}

// The van is in the yard, and the request is for `time`, which is later than the clock and by noon.
// A van has to have a cut-off by now for that to be changed, and has to have none to get its first.
spec fn is_allowed(replay: Replay, real: Run, request: Request, time: Minute) -> Bool {
  hold = replay.holds.get(real.route.number)
  has_one = not has_no_cutoff(as_it_stood(hold, replay.now))
  holds.is_in_yard(real, hold, replay.now)
    and replay.now < time <= clock.at(12, 0)
    and match request {
      :first(asked) => time == asked and not has_one
      :change(asked) => time == asked and has_one
      :ten_more => replay.cutoff_shown(real) is some(was)
        and was.time < clock.at(12, 0)
        and time == min(was.time + 10, clock.at(12, 0))
    }
}

// Each van that was held still is, and each that was sent still is, by the same minute or sooner.
spec fn keeps_decisions(after: Holds, before: Holds) -> Bool {
  every route, was in before {
    after.get(route) is some(hold)
      and hold.decided <= was.decided
      and (if was.sent is some(sent) { hold.sent is some(still) and still <= sent })
  }
}

// Each cut-off still dates from the same minute, and has every time that it was given, unless that
// was at `now`.
spec fn keeps_cutoffs(after: Holds, before: Holds, now: Minute) -> Bool {
  every route, was in before {
    if was.cutoffs.first() is some(first) {
      after.get(route) is some(hold)
        and hold.cutoffs.first()?.given == first.given
        and (every cutoff in was.cutoffs { cutoff.given == now or hold.cutoffs.has(cutoff) })
    }
  }
}

// The clock will come to no order in this hold that hasn't been given by `now`.
spec fn has_no_orders_ahead(hold: Hold?, now: Minute) -> Bool {
  made = hold else return true
  (made.sent else now) <= now and (every cutoff in made.cutoffs { cutoff.given <= now })
}

spec fn has_no_cutoff(hold: Hold?) -> Bool {
  if hold is some(made) { made.cutoffs.is_empty() }
}

// No projection before `now` has changed, since those are made from the decisions as they stood.
spec fn stood_the_same(after: Holds, before: Holds, now: Minute) -> Bool {
  every earlier: Minute {
    every route: Int {
      if earlier < now {
        as_it_stood(after.get(route), earlier) == as_it_stood(before.get(route), earlier)
      }
    }
  }
}

proof fn same_decisions_same_past(after: Holds, before: Holds, now: Minute) {
  require stood_the_same(after, before, now)
  claim past_is_unchanged(after, before, now)

  prove every earlier: Minute {
    if earlier < now { trials_look_the_same(after, before, earlier) }
  } by {
    if earlier < now { holds.later_decisions_change_nothing(after, before, earlier) }
  }
}

// At every minute before `now`, the trial looks just as it did.
spec fn past_is_unchanged(after: Holds, before: Holds, now: Minute) -> Bool {
  every earlier: Minute {
    if earlier < now { trials_look_the_same(after, before, earlier) }
  }
}

spec fn same_except(route: Int, a: Holds, b: Holds) -> Bool {
  every other: Int { other == route or a.get(other) == b.get(other) }
}
