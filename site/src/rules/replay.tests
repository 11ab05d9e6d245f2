import ./clock { at }
import ./days { Day, Score }
import ./mornings { week }
import ./samples { route }

test "the clock stays within the day" {
  var replay = Replay(at(8, 0))
  replay.seek(at(23, 0))
  expect replay.now == day_ends
  replay.seek(-5)
  expect replay.now == day_starts
}

test "a route can be held until the minute that its van leaves" {
  var replay = Replay(at(8, 30))
  replay.hold(route)
  expect replay.holds.is_empty()
  replay.seek(at(8, 29))
  replay.hold(route)
  expect replay.holds.get(1) == Hold { decided: at(8, 29) }
}

test "deciding twice keeps the earlier time" {
  var replay = Replay(at(8, 0))
  for now in [at(8, 10), at(7, 0), at(8, 20)] {
    replay.seek(now)
    replay.hold(route)
  }

  for now in [at(9, 10), at(9, 0), at(9, 20)] {
    replay.seek(now)
    replay.send(1)
  }

  expect replay.holds.get(1) == Hold { decided: at(7, 0), sent: at(9, 0) }
}

test "a van can't be sent before it's held" {
  var replay = Replay(at(8, 0))
  replay.send(1)
  replay.hold(route)
  replay.seek(at(7, 59))
  replay.send(1)
  expect replay.holds.get(1) == Hold { decided: at(8, 0) }
}

test "rewinding hides a decision until the clock gets back to it" {
  var replay = Replay(at(8, 0))
  replay.hold(route)
  replay.seek(at(9, 0))
  replay.send(1)
  replay.seek(at(7, 59))
  expect replay.decisions_so_far().is_empty()
  replay.seek(at(8, 59))
  expect replay.decisions_so_far().get(1) == Hold { decided: at(8, 0) }
  replay.seek(at(9, 0))
  expect replay.decisions_so_far().get(1) == Hold { decided: at(8, 0), sent: at(9, 0) }
}

const sample = samples.day().runs[0]

test "a cut-off needs a time after the clock and by noon, and a van in the yard" {
  for (now, time, answer) in [
    (at(8, 0), at(8, 0), Answer.refused(:too_soon)),
    (at(8, 0), at(8, 1), Answer.granted(at(8, 1))),
    (at(8, 0), at(12, 0), Answer.granted(at(12, 0))),
    (at(8, 0), at(12, 1), Answer.refused(:too_late)),
    (at(8, 29), at(9, 0), Answer.granted(at(9, 0))),
    (at(8, 30), at(9, 0), Answer.refused(:has_left)),
  ] {
    var replay = Replay(now)
    expect replay.give_time(sample, :first(time)) == answer
    expect replay.holds.has(1) == (answer is :granted(_)) and replay.now == now
  }
}

test "a cut-off that lies ahead outlasts an earlier order to go and hold, and bars another" {
  cutoff = Cutoff { given: at(9, 10), time: at(9, 30) }
  var replay = Replay(at(8, 0))
  replay.hold(route)
  replay.seek(cutoff.given)
  expect replay.give_time(sample, :first(cutoff.time)) == :granted(cutoff.time)
  replay.seek(at(9, 9))
  expect replay.decisions_so_far().get(1) == Hold { decided: at(8, 0) }
  expect replay.give_time(sample, :first(at(9, 20))) == :needs_a_yes(at(9, 20))
  expect replay.holds.get(1) is some(hold) and hold.orders_ahead(replay.now) == [:cutoff(cutoff)]
  replay.send(1)
  replay.seek(at(7, 0))
  replay.hold(route)
  replay.take_back(1)
  expect replay.holds.get(1) == Hold { decided: at(7, 0), sent: at(9, 9), cutoffs: [cutoff] }
}

test "a cut-off brings a later hold forward, but needs a yes if that has an order to go" {
  later = Hold { decided: at(8, 0), sent: each(none, some(at(9, 0))) }
  var replay = Replay(at(7, 0), decided: Map.of([1], number => (number, later)))
  expect replay.give_time(sample, :first(at(9, 30)))
    == if later.sent is none { :granted(at(9, 30)) } else { :needs_a_yes(at(9, 30)) }
  expect replay.overrule(sample, at(9, 30), later) == (later.sent is not none)
  expect replay.holds.get(1)
    == Hold { decided: at(7, 0), cutoffs: [Cutoff { given: at(7, 0), time: at(9, 30) }] }
}

// The sample's van is held at 08:00, and then given each time at its minute.
fn told(orders: [(Minute, Minute)]) -> Replay {
  var replay = Replay(at(8, 0))
  replay.hold(route)
  for index, (now, time) in orders {
    replay.seek(now)
    request: Request = if index == 0 { :first(time) } else { :change(time) }
    expect replay.give_time(sample, request) == :granted(time)
  }

  replay
}

fn Replay.time_shown_at(edit self, now: Minute) -> Minute? {
  @seek(now)
  @cutoff_shown(sample)?.time
}

test "a cut-off can be changed once it has been given, to a good time, until its van leaves" {
  for (now, time, is_changed) in [
    (at(8, 9), at(9, 30), false),
    (at(8, 10), at(9, 30), true),
    (at(8, 40), at(8, 40), false),
    (at(8, 40), at(8, 41), true),
    (at(8, 40), at(12, 0), true),
    (at(8, 40), at(12, 1), false),
    (at(8, 59), at(9, 30), true),
    (at(9, 0), at(9, 30), false),
  ] {
    var replay = told([(at(8, 10), at(9, 0))])
    replay.seek(now)
    expect (replay.give_time(sample, :change(time)) == :granted(time)) == is_changed
    expect replay.now == now
    expect replay.time_shown_at(day_ends) == if is_changed { time } else { at(9, 0) }
  }
}

test "a request has to suit the cut-off that the row shows, and ten more minutes stops at noon" {
  first = Cutoff { given: at(8, 10), time: at(11, 55) }
  var replay = told([(first.given, first.time)])
  expect replay.answer(sample, :first(at(9, 0))) == :refused(:has_one(first))
  expect replay.give_time(sample, :ten_more) == :granted(at(12, 0))
  expect replay.give_time(sample, :ten_more) == :refused(:too_late)
  replay.seek(at(8, 9))
  for request in [Request.change(at(9, 0)), Request.ten_more] {
    expect replay.answer(sample, request) == :refused(:has_none)
  }
}

test "the time that a cut-off already has changes nothing, and a minute keeps its last word" {
  first = (at(8, 10), at(9, 0))
  expect told([first, (at(8, 20), at(9, 0))]).holds == told([first]).holds
  expect told([(at(8, 10), at(9, 30)), first]).holds == told([first]).holds
  expect told([first, (at(8, 20), at(9, 20)), (at(8, 20), at(9, 30))]).holds
    == told([first, (at(8, 20), at(9, 30))]).holds
}

// The page no longer leaves a change ahead of a new time, but an older saved hold can have one.
test "a saved change doesn't call back a van that has been cut off" {
  first = Cutoff { given: at(8, 10), time: at(9, 0) }
  ahead = Cutoff { given: at(8, 50), time: at(9, 40) }
  for (time, ends_up) in [(at(8, 51), ahead.time), (at(8, 50), at(8, 50))] {
    saved = Hold { decided: at(8, 0), cutoffs: [first, Cutoff { given: at(8, 20), time }, ahead] }
    var replay = Replay(at(8, 20), decided: Map.of([1], number => (number, saved)))
    expect holds.trial(samples.day(), replay.holds).runs[0].trip.departs == ends_up
    for (now, shown) in [(at(8, 19), at(9, 0)), (at(8, 49), time), (at(8, 50), ends_up)] {
      expect replay.time_shown_at(now) == shown
    }
  }
}

type RouteIndex = Int where 0 <= it < 3
type MorningMinute = Int where at(7, 30) <= it <= at(11, 0)

type Decision =
  | hold
  | send
  | first(MorningMinute)
  | change(MorningMinute)
  | ten_more
  | overrule(MorningMinute)

// Returns the time that the van was given, if it took one.
fn Replay.decide(edit self, decision: Decision, real: Run) -> Minute? {
  match decision {
    :hold => @hold(real.route)
    :send => @send(real.route.number)
    :first(time) => if @give_time(real, :first(time)) is :granted(_) { return time }
    :change(time) => if @give_time(real, :change(time)) is :granted(_) { return time }
    :ten_more => if @give_time(real, :ten_more) is :granted(time) { return time }
    :overrule(time) => if @overrule(real, time, copy try @holds.get(real.route.number)) {
      return time
    }
  }

  none
}

// Everything that can be read from a day at one minute.
fn figures(day: Day, now: Minute) -> (List<Int>, List<Score>) {
  (day.census(now), day.runs.map(run => run.score(now)))
}

const tuesday = days.record(week[1])

test "no decision, in any order, changes a figure before it" (
  moves: List<(MorningMinute, Decision, RouteIndex)>,
) {
  recorded = Day { setbacks: tuesday.setbacks, runs: tuesday.runs[..3] }
  var replay = Replay(at(8, 0))
  for (now, decision, index) in moves {
    replay.seek(now)
    before = holds.trial(recorded, replay.holds)
    _ = replay.decide(decision, recorded.runs[index])
    after = holds.trial(recorded, replay.holds)
    expect figures(after, now - 1) == figures(before, now - 1)
    expect figures(after, now) == figures(holds.trial(recorded, replay.decisions_so_far()), now)
  }
}

// The plain way: a minute at a time, with a note of the last thing that the van was told.
test "a van leaves when it would if it were told each time as its minute came" (
  orders: List<(MorningMinute, MorningMinute)>,
) {
  var replay = told([(at(8, 0), at(9, 30))]), said = Map<Minute, Minute>()
  said[at(8, 0)] = at(9, 30)
  for (now, time) in orders {
    replay.seek(now)
    is_new = replay.cutoff_shown(sample)?.time != time
    if said.any((minute, _) => minute > now) {
      expect replay.give_time(sample, :change(time)) is not :granted(_)
      if replay.decide(:overrule(time), sample) is none { continue }
      said.retain((minute, _) => minute < now)
      said[now] = time
    } else if replay.give_time(sample, :change(time)) is :granted(_) and is_new {
      said[now] = time
    }
  }

  var now = said.keys().min() else panic("it was told something"), cutoff = last_call
  while now < route.leaves or now < cutoff {
    cutoff = said.get(now) else cutoff
    expect replay.time_shown_at(now) == cutoff
    now += 1
  }

  // Its last tray is ready at 10:00.
  expect holds.trial(samples.day(), replay.holds).runs[0].trip.departs == min(now, at(10, 0))
  expect replay.time_shown_at(day_ends) == cutoff
}

// The sample's van is due out at 08:30, and its last tray is ready at 10:00.
test "whatever was decided before, a van leaves at the time that it has just been given" (
  moves: List<(MorningMinute, Decision)>,
) {
  var replay = told([])
  for (now, decision) in moves {
    replay.seek(now)
    given = replay.decide(decision, sample) else continue
    if replay.decisions_so_far().get(1)?.sent is not none { continue }
    expect holds.trial(samples.day(), replay.holds).runs[0].trip.departs
      == given.clamp(at(8, 30), at(10, 0))
  }
}

test "whatever was decided, a van that has left goes on showing the cut-off that it had then" (
  moves: List<(MorningMinute, Decision)>,
) {
  var replay = told([])
  for (now, decision) in moves {
    replay.seek(now)
    _ = replay.decide(decision, sample)
    left = holds.trial(samples.day(), replay.holds).runs[0].trip.departs
    expect replay.time_shown_at(day_ends) == replay.time_shown_at(left)
  }
}
