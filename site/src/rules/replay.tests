import ./clock { at }
import ./days { Day, Score }
import ./mornings { week }
import ./samples { route }

test "the clock stays within the day" {
  var replay = Replay(at(8, 0))
  replay.seek(at(23, 0))
  expect replay.now == day_ends
  replay.seek(-5)
  expect replay.now == day_starts
}

test "a route can be held until the minute that its van leaves" {
  var replay = Replay(at(8, 30))
  replay.hold(route)
  expect replay.holds.is_empty()
  replay.seek(at(8, 29))
  replay.hold(route)
  expect replay.holds.get(1) == Hold { decided: at(8, 29) }
}

test "deciding twice keeps the earlier time" {
  var replay = Replay(at(8, 0))
  for now in [at(8, 10), at(7, 0), at(8, 20)] {
    replay.seek(now)
    replay.hold(route)
  }

  for now in [at(9, 10), at(9, 0), at(9, 20)] {
    replay.seek(now)
    replay.send(1)
  }

  expect replay.holds.get(1) == Hold { decided: at(7, 0), sent: at(9, 0) }
}

test "a van can't be sent before it's held" {
  var replay = Replay(at(8, 0))
  replay.send(1)
  replay.hold(route)
  replay.seek(at(7, 59))
  replay.send(1)
  expect replay.holds.get(1) == Hold { decided: at(8, 0) }
}

test "rewinding hides a decision until the clock gets back to it" {
  var replay = Replay(at(8, 0))
  replay.hold(route)
  replay.seek(at(9, 0))
  replay.send(1)
  replay.seek(at(7, 59))
  expect replay.decisions_so_far().is_empty()
  replay.seek(at(8, 59))
  expect replay.decisions_so_far().get(1) == Hold { decided: at(8, 0) }
  replay.seek(at(9, 0))
  expect replay.decisions_so_far().get(1) == Hold { decided: at(8, 0), sent: at(9, 0) }
}

const sample = samples.day().runs[0]

test "a cut-off needs a time after the clock and by noon, and a van in the yard" {
  for (now, time, is_given) in [
    (at(8, 0), at(8, 0), false),
    (at(8, 0), at(8, 1), true),
    (at(8, 0), at(12, 0), true),
    (at(8, 0), at(12, 1), false),
    (at(8, 29), at(9, 0), true),
    (at(8, 30), at(9, 0), false),
  ] {
    var replay = Replay(now)
    expect replay.cut_off(sample, time) == is_given
    expect replay.holds.has(1) == is_given and replay.now == now
  }
}

test "a cut-off that lies ahead outlasts an earlier order to go and hold, and bars another" {
  cutoff = Cutoff { given: at(9, 10), time: at(9, 30) }
  var replay = Replay(at(8, 0))
  replay.hold(route)
  replay.seek(cutoff.given)
  expect replay.cut_off(sample, cutoff.time)
  replay.seek(at(9, 9))
  expect replay.decisions_so_far().get(1) == Hold { decided: at(8, 0) }
  expect replay.van_refusal(sample) == :has_one(cutoff)
  replay.send(1)
  replay.seek(at(7, 0))
  replay.hold(route)
  replay.take_back(1)
  expect replay.holds.get(1) == Hold { decided: at(7, 0), sent: at(9, 9), cutoff }
}

test "a cut-off brings a later hold forward, with its order to go" {
  later = Hold { decided: at(8, 0), sent: at(9, 0) }
  var replay = Replay(at(7, 0), decided: Map.of([1], number => (number, later)))
  expect replay.cut_off(sample, at(9, 30))
  expect replay.holds.get(1)
    == Hold { ..later, decided: at(7, 0), cutoff: Cutoff { given: at(7, 0), time: at(9, 30) } }
}

type RouteIndex = Int where 0 <= it < 3
type MorningMinute = Int where at(7, 30) <= it <= at(11, 0)
type Decision = hold | send | cut_off(MorningMinute)

// Everything that can be read from a day at one minute.
fn figures(day: Day, now: Minute) -> (List<Int>, List<Score>) {
  (day.census(now), day.runs.map(run => run.score(now)))
}

const tuesday = days.record(week[1])

test "no decision, in any order, changes a figure before it" (
  moves: List<(MorningMinute, Decision, RouteIndex)>,
) {
  recorded = Day { setbacks: tuesday.setbacks, runs: tuesday.runs[..3] }
  var replay = Replay(at(8, 0))
  for (now, decision, index) in moves {
    replay.seek(now)
    before = holds.trial(recorded, replay.holds)
    match decision {
      :hold => replay.hold(recorded.runs[index].route)
      :send => replay.send(index + 1)
      :cut_off(time) => _ = replay.cut_off(recorded.runs[index], time)
    }

    after = holds.trial(recorded, replay.holds)
    expect figures(after, now - 1) == figures(before, now - 1)
    expect figures(after, now) == figures(holds.trial(recorded, replay.decisions_so_far()), now)
  }
}
