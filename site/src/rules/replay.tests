import ./clock { at }
import ./days { Day, Score }
import ./mornings { week }
import ./samples { route }

test "the clock stays within the day" {
  var replay = Replay(at(8, 0))
  replay.seek(at(23, 0))
  expect replay.now == day_ends
  replay.seek(-5)
  expect replay.now == day_starts
}

test "a route can be held until the minute that its van leaves" {
  var replay = Replay(at(8, 30))
  replay.hold(route)
  expect replay.holds.is_empty()
  replay.seek(at(8, 29))
  replay.hold(route)
  expect replay.holds.get(1) == Hold { decided: at(8, 29) }
}

test "deciding twice keeps the earlier time" {
  var replay = Replay(at(8, 0))
  for now in [at(8, 10), at(7, 0), at(8, 20)] {
    replay.seek(now)
    replay.hold(route)
  }

  for now in [at(9, 10), at(9, 0), at(9, 20)] {
    replay.seek(now)
    replay.send(1)
  }

  expect replay.holds.get(1) == Hold { decided: at(7, 0), sent: at(9, 0) }
}

test "a van can't be sent before it's held" {
  var replay = Replay(at(8, 0))
  replay.send(1)
  replay.hold(route)
  replay.seek(at(7, 59))
  replay.send(1)
  expect replay.holds.get(1) == Hold { decided: at(8, 0) }
}

test "rewinding hides a decision until the clock gets back to it" {
  var replay = Replay(at(8, 0))
  replay.hold(route)
  replay.seek(at(9, 0))
  replay.send(1)
  replay.seek(at(7, 59))
  expect replay.decisions_so_far().is_empty()
  replay.seek(at(8, 59))
  expect replay.decisions_so_far().get(1) == Hold { decided: at(8, 0) }
  replay.seek(at(9, 0))
  expect replay.decisions_so_far().get(1) == Hold { decided: at(8, 0), sent: at(9, 0) }
}

type RouteIndex = Int where 0 <= it < 3
type MorningMinute = Int where at(7, 30) <= it <= at(11, 0)
type Decision = hold | send

// Everything that can be read from a day at one minute.
fn figures(day: Day, now: Minute) -> (List<Int>, List<Score>) {
  (day.census(now), day.runs.map(run => run.score(now)))
}

const tuesday = days.record(week[1])

test "no decision, in any order, changes a figure before it" (
  moves: List<(MorningMinute, Decision, RouteIndex)>,
) {
  recorded = Day { setbacks: tuesday.setbacks, runs: tuesday.runs[..3] }
  var replay = Replay(at(8, 0))
  for (now, decision, index) in moves {
    replay.seek(now)
    before = holds.trial(recorded, replay.holds)
    match decision {
      :hold => replay.hold(recorded.runs[index].route)
      :send => replay.send(index + 1)
    }

    after = holds.trial(recorded, replay.holds)
    expect figures(after, now - 1) == figures(before, now - 1)
    expect figures(after, now) == figures(holds.trial(recorded, replay.decisions_so_far()), now)
  }
}
