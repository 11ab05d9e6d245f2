import ./clock { at }
import ./samples { route }

test "the clock stays within the day" {
  var replay = Replay(at(8, 0))
  replay.seek(at(23, 0))
  expect replay.now == day_ends
  replay.seek(-5)
  expect replay.now == day_starts
}

test "a route can be held until the minute that its van leaves" {
  var replay = Replay(at(8, 30))
  replay.hold(route)
  expect replay.holds.is_empty()
  replay.seek(at(8, 29))
  replay.hold(route)
  expect replay.holds.get(1) == Hold { decided: at(8, 29) }
}

test "deciding twice keeps the earlier time" {
  var replay = Replay(at(8, 0))
  for now in [at(8, 10), at(7, 0), at(8, 20)] {
    replay.seek(now)
    replay.hold(route)
  }

  for now in [at(9, 10), at(9, 0), at(9, 20)] {
    replay.seek(now)
    replay.send(1)
  }

  expect replay.holds.get(1) == Hold { decided: at(7, 0), sent: at(9, 0) }
}

test "a van can't be sent before it's held" {
  var replay = Replay(at(8, 0))
  replay.send(1)
  replay.hold(route)
  replay.seek(at(7, 59))
  replay.send(1)
  expect replay.holds.get(1) == Hold { decided: at(8, 0) }
}

test "rewinding hides a decision until the clock gets back to it" {
  var replay = Replay(at(8, 0))
  replay.hold(route)
  replay.seek(at(9, 0))
  replay.send(1)
  replay.seek(at(7, 59))
  expect replay.decisions_so_far().is_empty()
  replay.seek(at(8, 59))
  expect replay.decisions_so_far().get(1) == Hold { decided: at(8, 0) }
  replay.seek(at(9, 0))
  expect replay.decisions_so_far().get(1) == Hold { decided: at(8, 0), sent: at(9, 0) }
}
