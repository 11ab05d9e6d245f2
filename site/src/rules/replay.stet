// All that a replay remembers: the minute on its clock, and the decisions that have been made.
// Every figure is worked out afresh from those, so it can't matter how the minute was reached.
import ./clock { Minute, day_ends, day_starts }
import ./holds { Hold, Holds }
import ./town { Route }

pub type Replay { pub readonly now: Minute, pub readonly holds: Holds }
  claim day_starts <= @now <= day_ends

pub fn Replay.new(opens: Minute) -> Replay {
  Replay { now: opens.clamp(day_starts, day_ends), holds: Map() }
}

// Playing, jumping and rewinding all come through here.
pub fn Replay.seek(edit self, time: Minute) {
  claim if day_starts <= time <= day_ends { @now == time }
  claim identical(@holds, old @holds)

  @now = time.clamp(day_starts, day_ends)
}

// Holds a route from this minute on, unless its van has left or is being held already. A hold
// that was decided later in the day gives way to this one.
pub fn Replay.hold(edit self, route: Route) {
  claim @now == old @now

  // A decision is never backdated, and is only about its own route.
  claim every number, hold in @holds {
    (old @holds).get(number) == hold or (number == route.number and hold == Hold { decided: @now })
  }

  if @can_hold(route) { @holds[route.number] = Hold { decided: @now } }
}

pub fn Replay.can_hold(self, route: Route) -> Bool {
  is_held = @holds.get(route.number) is some(hold) and hold.decided <= @now
  @now < route.leaves and not is_held
}

// Tells a held van to stop waiting, unless it has been told already.
pub fn Replay.send(edit self, route: Int) {
  hold = @decisions_so_far().get(route) else return
  if hold.sent is none { @holds[route] = Hold { ..hold, sent: @now } }
}

// Forgets a hold, as if it had never been tried.
pub fn Replay.take_back(edit self, route: Int) { _ = @holds.swap_remove(route) }

pub fn Replay.take_back_all(edit self) { @holds = Map() }

// After a rewind, some decisions lie ahead. Projections mustn't see those.
pub fn Replay.decisions_so_far(self) -> Holds {
  claim every _, hold in result { hold.decided <= @now and (hold.sent else @now) <= @now }

  var made: Holds = Map()
  for route, hold in @holds {
    if hold.decided > @now { continue }
    is_sent = hold.sent is some(sent) and sent <= @now
    made[route] = if is_sent { hold } else { Hold { decided: hold.decided } }
  }

  made
}
