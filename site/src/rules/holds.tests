import ./clock { at, day_ends }
import ./days { Score }
import ./samples

fn tried(hold: Hold) -> Run {
  trial(samples.day(), Map.of([1], route => (route, hold))).runs[0]
}

test "a held van waits for its last tray, and pays for it later" {
  run = tried(Hold { decided: at(8, 29) })
  expect run.trip.departs == at(10, 0)
  expect run.score(day_ends) == Score { delivered: 700, overtime: 55, missed: 1 }
}

test "a van that's sent early takes what's ready by then" {
  run = tried(Hold { decided: at(8, 0), sent: at(9, 5) })
  expect run.trip.departs == at(9, 5)
  expect run.score(day_ends) == Score { delivered: 300, overtime: 0, missed: 0 }
}

test "a van that has left can't be held" {
  expect tried(Hold { decided: at(8, 30) }) == samples.day().runs[0]
}

test "no van waits past last call, or for mail that it already has" {
  run = samples.day().runs[0]
  hold = Hold { decided: at(8, 0) }
  expect departure(Run { ..run, trays: [samples.tray(100, 0, at(13, 0))] }, hold) == at(12, 0)
  expect departure(Run { ..run, trays: [samples.tray(100, 0, at(7, 0))] }, hold) == at(8, 30)
  expect departure(Run { ..run, trays: [] }, hold) == at(8, 30)
}
