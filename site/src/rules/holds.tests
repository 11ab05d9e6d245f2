import ./clock { at, day_ends }
import ./days { Score }
import ./mornings { week }
import ./samples
import ./setbacks { Stage }
import ./town { District, Truck }

fn tried(hold: Hold) -> Run {
  trial(samples.day(), Map.of([1], route => (route, hold))).runs[0]
}

test "a held van waits for its last tray, and pays for it later" {
  run = tried(Hold { decided: at(8, 29) })
  expect run.trip.departs == at(10, 0)
  expect run.score(day_ends) == Score { delivered: 700, overtime: 55, missed: 1 }
}

test "a van that's sent early takes what's ready by then" {
  run = tried(Hold { decided: at(8, 0), sent: at(9, 5) })
  expect run.trip.departs == at(9, 5)
  expect run.score(day_ends) == Score { delivered: 300, overtime: 0, missed: 0 }
}

test "a van leaves at the first of its cut-off, its order to go and its last tray, but not early" {
  cases: List<(Minute, Minute?, Minute, Int)> = [
    (at(8, 20), none, at(8, 30), 200),
    (at(8, 59), none, at(8, 59), 200),
    (at(9, 0), none, at(9, 0), 300),
    (at(12, 0), none, at(10, 0), 700),
    (at(9, 30), some(at(8, 45)), at(8, 45), 200),
    (at(9, 30), some(at(9, 45)), at(9, 30), 300),
  ]
  for (time, sent, departs, delivered) in cases {
    run = tried(Hold { decided: at(8, 0), sent, cutoffs: [Cutoff { given: at(8, 0), time }] })
    expect (run.trip.departs, run.score(day_ends).delivered) == (departs, delivered)
  }
}

// The van is due out at 08:30.
test "a change to a cut-off counts if it's made before that cut-off sends the van" {
  cases: List<(Minute, List<(Minute, Minute)>, Minute)> = [
    (at(9, 0), [(at(8, 59), at(9, 30))], at(9, 30)),
    (at(9, 0), [(at(9, 0), at(9, 30))], at(9, 0)),
    (at(9, 0), [(at(8, 40), at(8, 50))], at(8, 50)),
    (at(8, 10), [(at(8, 29), at(9, 30))], at(9, 30)),
    (at(8, 10), [(at(8, 30), at(9, 30))], at(8, 30)),
    (at(9, 0), [(at(8, 50), at(9, 20)), (at(9, 10), at(9, 40))], at(9, 40)),
    (at(9, 0), [(at(9, 5), at(9, 20)), (at(9, 10), at(9, 40))], at(9, 0)),
  ]
  for (time, later, departs) in cases {
    changes = later.map(change => Cutoff { given: change.0, time: change.1 })
    hold = Hold { decided: at(8, 0), cutoffs: [Cutoff { given: at(8, 0), time }] + changes }
    expect tried(hold).trip.departs == departs
  }
}

test "a van that has left can't be held" {
  expect tried(Hold { decided: at(8, 30) }) == samples.day().runs[0]
}

test "no van waits past last call, or for mail that it already has" {
  run = samples.day().runs[0]
  hold = Hold { decided: at(8, 0) }
  expect departure(Run { ..run, trays: [samples.tray(100, 0, at(13, 0))] }, hold) == at(12, 0)
  expect departure(Run { ..run, trays: [samples.tray(100, 0, at(7, 0))] }, hold) == at(8, 30)
  expect departure(Run { ..run, trays: [] }, hold) == at(8, 30)
}

// The page takes some figures from the record and others from the forecast, so they have to agree.
fn expect_forecast_agrees(morning: Morning, hold: Hold, now: Minute) {
  (real, forecast) = (days.record(morning), days.record(morning.known_at(now)))
  all_held = Map.of(town.routes, route => (route.number, hold))
  for (a, b) in [(real, forecast), (trial(real, all_held), trial(forecast, all_held))] {
    for index, run in a.runs { expect so_far(run, now) == so_far(b.runs[index], now) }
  }
}

// A run's score, and each tray's place and doorstep scans.
fn so_far(run: Run, now: Minute) -> (Score, List<(Place?, Int)>) {
  mail = run.trays.sorted_by(tray => tray.label.code)
  (
    run.score(now),
    mail.map(tray => (places.place_of(tray, run.trip, now), places.scanned(tray, run.trip, now))),
  )
}

test "on either side of each piece of news, the forecast has every tray where it really is" {
  morning = week[each(0..6)]
  for setback in morning.setbacks {
    for now in [setback.from - 1, setback.from] {
      expect_forecast_agrees(morning, Hold { decided: morning.opens }, now)
    }
  }
}

type WorkingMinute = Int where at(5, 0) <= it <= at(17, 0)
type Length = Int where 1 <= it <= 240
type Speed = Size where it < 100

data Trouble {
  from: WorkingMinute,
  lasts: Length,
  stage: Stage,
  speed: Speed,
  truck: Truck?,
  district: District?,
}

type Troubles = List<Trouble> where 1 <= it.size <= 3

test "whatever goes wrong, and in any order, a forecast is right until the next news" (
  troubles: Troubles,
) {
  set_time_limit(120s)
  met = troubles.map(trouble => Setback {
    from: trouble.from,
    until: trouble.from + trouble.lasts,
    stage: trouble.stage,
    speed: trouble.speed,
    trucks: Truck.all.filter(truck => truck == (trouble.truck else truck)),
    districts: District.all.filter(district => district == (trouble.district else district)),
  })

  for setback in met {
    expect_forecast_agrees(
      Morning { ..week[0], setbacks: met },
      Hold { decided: at(8, 0) },
      setback.from - 1,
    )
  }
}

test "a hold is saved just as older versions saved it, and their holds are read" {
  (first, second) = (Cutoff { given: 490, time: 530 }, Cutoff { given: 540, time: 616 })
  (hold, saved) = each(
    (Hold { decided: 490, sent: 560 }, `{"decided":490,"sent":560,"changes":[]}`),
    (
      Hold { decided: 490, cutoffs: [first] },
      `{"decided":490,"cutoff":{"given":490,"time":530},"changes":[]}`,
    ),
    (
      Hold { decided: 490, cutoffs: [first, second] },
      `{"decided":490,"cutoff":{"given":490,"time":530},"changes":[{"given":540,"time":616}]}`,
    ),
  )
  expect json.encode(hold) == saved
  for text in [saved, saved.replace(`,"changes":[]`, "")] {
    expect json.try_decode<Hold>(text) == hold
  }
}
