import ./clock { at }
import ./inbound
import ./mornings { Morning, week }
import ./samples

const flat_tire = Setback { from: at(6, 45), until: at(8, 45), stage: :road }

// The tray is on the road from 06:30 to 08:55, where it would usually arrive at 06:55.
fn stays_at(now: Minute) -> List<Stay> {
  others = [
    Setback { ..flat_tire, trucks: [:coast] },
    Setback { ..flat_tire, from: at(6, 0), until: at(6, 30) },
  ]
  stays(
    samples.tray(100, 0, at(9, 0)),
    samples.tray(100, 0, at(7, 0)).journey,
    [flat_tire] + others,
    now,
  )
}

test "a history stops at the present" {
  expect stays_at(at(5, 59)).is_empty()
  expect stays_at(at(6, 40)).map(stay => (stay.minutes, stay.usual, stay.is_over))
    == [(10, 10, true), (20, 20, true), (10, 25, false)]
  expect stays_at(at(6, 40))[2].causes.is_empty()
}

test "a tray has stalled once it's five minutes overdue, and only its own setback is blamed" {
  expect stall(stays_at(at(6, 59))) is none
  expect stall(stays_at(at(7, 0)))?.lost() == 5
  worst = stall(stays_at(at(12, 0))) else panic("it stalled")
  expect (worst.place, worst.lost(), worst.causes) == (:truck, 120, [flat_tire])
}

test "one stay ends, and the next begins, at the minute of the scan" {
  expect stays_at(at(6, 30)).map(stay => (stay.minutes, stay.is_over))
    == [(10, true), (20, true), (0, false)]
}

// It loses 10 minutes in the sorter, 30 on the dock, 5 on the road and 20 at the office.
fn unlucky_stays(met: [Setback]) -> List<Stay> {
  smooth = samples.tray(100, 0, at(7, 0))
  journey = Journey {
    entered: at(6, 0),
    sorted: at(6, 20),
    loaded: at(7, 10),
    arrived: at(7, 40),
    ready: at(8, 5),
  }

  stays(Tray { ..smooth, journey }, smooth.journey, met, at(12, 0))
}

test "a tray that's held up in several places stalled where it lost the most" {
  expect unlucky_stays([]).map(stay => stay.lost()) == [10, 30, 5, 20]
  expect stall(unlucky_stays([]))?.place == :plant_dock
}

test "a setback is blamed only for the stay at its own stage" {
  for (stage, place) in [
    (Stage.plant_sort, Place.plant_sorter),
    (Stage.loading, Place.plant_dock),
    (Stage.road, Place.truck),
    (Stage.office_sort, Place.office_sort),
  ] {
    all_morning = Setback { from: at(5, 0), until: at(12, 0), stage }
    blamed = unlucky_stays([all_morning]).filter(stay => not stay.causes.is_empty())
    expect blamed.map(stay => stay.place) == [place]
  }
}

test "a setback that begins as a tray moves on isn't blamed" {
  jam = Setback { from: at(6, 19), until: at(7, 0), stage: :plant_sort }
  expect unlucky_stays([jam, Setback { ..jam, from: at(6, 20) }])[0].causes == [jam]
}

// A morning's trays as they'd go with just these setbacks, always in the same order.
fn mail_with(morning: Morning, met: [Setback]) -> List<Tray> {
  inbound.carry(trays.postings(morning), met).sorted_by(tray => tray.label.code)
}

fn minutes_at(place: Place, tray: Tray) -> Int {
  Journey { entered, sorted, loaded, arrived, ready } = tray.journey
  [sorted - entered, loaded - sorted, arrived - loaded, ready - arrived][Int(place)]
}

// A setback led to a stall if the tray would have spent less time there without it.
test "at every minute of every morning, a stall names the setbacks so far that led to it" {
  set_time_limit(120s)
  morning = week[each(0..6)]
  (mail, smooth) = (mail_with(morning, morning.setbacks), mail_with(morning, []))
  without = Map.of(morning.setbacks, left_out => {
    (left_out.from, mail_with(morning, morning.setbacks.filter(other => other != left_out)))
  })

  var stalls = 0
  for index, tray in mail {
    for now in tray.journey.entered..=tray.journey.ready {
      worst = stall(stays(tray, smooth[index].journey, morning.setbacks, now)) else continue
      to_blame = morning.setbacks.filter(setback => {
        spared = (without.get(setback.from) else panic("each one was left out"))[index]
        setback.from <= now and minutes_at(worst.place, spared) < minutes_at(worst.place, tray)
      })

      expect (tray.label.code, now, worst.causes) == (tray.label.code, now, to_blame)
      expect not worst.causes.is_empty()
      stalls += 1
    }
  }

  expect stalls > 0
}
