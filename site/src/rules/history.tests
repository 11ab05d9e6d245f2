import ./clock { at }
import ./inbound
import ./mornings { Morning, week }
import ./samples
import ./trays { Posting }

const flat_tire = Setback { from: at(6, 45), until: at(8, 45), stage: :road }

// The tray is on the road from 06:30 to 08:55, where it would usually arrive at 06:55.
fn stays_at(now: Minute) -> List<Stay> {
  others = [
    Setback { ..flat_tire, trucks: [:coast] },
    Setback { ..flat_tire, from: at(6, 0), until: at(6, 30) },
  ]
  stays(
    samples.tray(100, 0, at(9, 0)),
    samples.tray(100, 0, at(7, 0)).journey,
    [],
    [flat_tire] + others,
    now,
  )
}

test "a history stops at the present" {
  expect stays_at(at(5, 59)).is_empty()
  expect stays_at(at(6, 40)).map(stay => (stay.minutes, stay.usual, stay.is_over))
    == [(10, 10, true), (20, 20, true), (10, 25, false)]
  expect stays_at(at(6, 40))[2].causes.is_empty()
}

test "a tray has stalled once it's five minutes overdue, and only its own setback is blamed" {
  expect stalls(stays_at(at(6, 59))).is_empty()
  expect stalls(stays_at(at(7, 0))).map(stall => stall.lost()) == [5]
  [only] = stalls(stays_at(at(12, 0))) else panic("it stalled once")
  expect (only.place, only.lost(), only.causes) == (:truck, 120, [flat_tire])
}

test "one stay ends, and the next begins, at the minute of the scan" {
  expect stays_at(at(6, 30)).map(stay => (stay.minutes, stay.is_over))
    == [(10, true), (20, true), (0, false)]
}

// It loses 10 minutes in the sorter, 30 on the dock, 5 on the road and 20 at the office.
fn unlucky_stays(met: [Setback]) -> List<Stay> {
  smooth = samples.tray(100, 0, at(7, 0))
  journey = Journey {
    entered: at(6, 0),
    sorted: at(6, 20),
    loaded: at(7, 10),
    arrived: at(7, 40),
    ready: at(8, 5),
  }

  stays(Tray { ..smooth, journey }, smooth.journey, [], met, at(12, 0))
}

test "a tray that's held up in several places stalled in each of them" {
  expect stalls(unlucky_stays([])).map(stall => stall.lost()) == [10, 30, 5, 20]
}

test "a setback is blamed only for the stay at its own stage" {
  for (stage, place) in [
    (Stage.plant_sort, Place.plant_sorter),
    (Stage.loading, Place.plant_dock),
    (Stage.road, Place.truck),
    (Stage.office_sort, Place.office_sort),
  ] {
    all_morning = Setback { from: at(5, 0), until: at(12, 0), stage }
    blamed = unlucky_stays([all_morning]).filter(stay => not stay.causes.is_empty())
    expect blamed.map(stay => stay.place) == [place]
  }
}

test "a setback that begins as a tray moves on isn't blamed" {
  jam = Setback { from: at(6, 19), until: at(7, 0), stage: :plant_sort }
  expect unlucky_stays([jam, Setback { ..jam, from: at(6, 20) }])[0].causes == [jam]
}

// A morning's trays as they'd go with just these setbacks, always in the same order.
fn mail_with(morning: Morning, met: [Setback]) -> List<Tray> {
  inbound.carry(trays.postings(morning), met).sorted_by(tray => tray.label.code)
}

fn minutes_at(place: Place, tray: Tray) -> Int {
  Journey { entered, sorted, loaded, arrived, ready } = tray.journey
  [sorted - entered, loaded - sorted, arrived - loaded, ready - arrived][Int(place)]
}

// A setback led to a stall if the tray would have spent less time there without it.
test "at every minute of every morning, each stall names the setbacks so far that led to it" {
  set_time_limit(120s)
  morning = week[each(0..6)]
  (mail, smooth) = (mail_with(morning, morning.setbacks), mail_with(morning, []))
  without = Map.of(morning.setbacks, left_out => {
    (left_out.from, mail_with(morning, morning.setbacks.filter(other => other != left_out)))
  })

  var stalled = 0
  for index, tray in mail {
    for now in tray.journey.entered..=tray.journey.ready {
      for stay in stays(tray, smooth[index].journey, mail, morning.setbacks, now) {
        if stay.minutes < minutes_at(stay.place, smooth[index]) + 5 { continue }
        to_blame = morning.setbacks.filter(setback => {
          spared = (without.get(setback.from) else panic("each one was left out"))[index]
          setback.from <= now and minutes_at(stay.place, spared) < minutes_at(stay.place, tray)
        })

        expect (tray.label.code, now, stay.causes) == (tray.label.code, now, to_blame)
        expect not stay.causes.is_empty()
        expect stay.waited_for_others
          == (morning.weekday == "Tuesday" and stay.place is :plant_dock | :office_sort)
        stalled += 1
      }
    }
  }

  expect stalled > 0
}

// Harbor's tray is on the dock from 06:32, and its truck should be loaded from 07:10. The truck's
// other trays should be sorted by 06:52 and 07:02.
fn on_the_dock(met: [Setback], now: Minute) -> Stay {
  posted = [
    Posting { label: samples.label(100), enters: at(6, 20) },
    Posting { label: samples.label(101, district: :dunes), enters: at(6, 40) },
    Posting { label: samples.label(102, district: :uplands), enters: at(6, 50) },
    Posting { label: samples.label(103, truck: :coast), enters: at(6, 0) },
  ]
  mail = inbound.carry(posted, met).sorted_by(tray => tray.label.code)
  smooth = inbound.carry(posted, []).sorted_by(tray => tray.label.code)
  stays(mail[0], smooth[0].journey, mail, met, now)[1]
}

const uplands_jam = Setback {
  from: at(7, 0),
  until: at(8, 0),
  stage: :plant_sort,
  districts: [:uplands],
}

test "a wait for other trays isn't blamed on a setback that didn't make the truck wait" {
  bystander = each(
    // Another truck's tray is stuck.
    Setback { from: at(6, 5), until: at(9, 0), stage: :plant_sort, trucks: [:coast] },
    // This tray, or another, is held up, but is sorted by 07:10.
    Setback { from: at(6, 25), until: at(6, 35), stage: :plant_sort },
    Setback { from: at(6, 45), until: at(7, 3), stage: :plant_sort, districts: [:dunes] },
    // This tray is late itself, but that's over before it's on the dock.
    Setback { from: at(6, 25), until: at(7, 20), stage: :plant_sort, districts: [:harbor] },
    // The trouble is elsewhere, or begins as the last tray comes out.
    Setback { from: at(6, 0), until: at(9, 0), stage: :road },
    Setback { from: at(8, 2), until: at(9, 0), stage: :plant_sort },
  )
  stay = on_the_dock([bystander, uplands_jam], at(12, 0))
  expect stay.causes == [uplands_jam] and stay.waited_for_others
}

test "a wait on the dock gives each of its setbacks once, as the news comes" {
  dunes_jam = Setback { from: at(6, 45), until: at(7, 4), stage: :plant_sort, districts: [:dunes] }
  second_jam = Setback { from: at(8, 0), until: at(8, 30), stage: :plant_sort }
  no_driver = Setback { from: at(8, 20), until: at(9, 0), stage: :loading }
  met = [dunes_jam, uplands_jam, second_jam, no_driver]
  for (now, count) in [(at(7, 10), 0), (at(7, 59), 2), (at(8, 0), 3), (at(12, 0), 4)] {
    expect on_the_dock(met, now).causes == met[..count]
  }

  expect not on_the_dock([Setback { ..no_driver, from: at(7, 0) }], at(12, 0)).waited_for_others
}

// Harbor's tray should reach the office at 07:55. The coast truck's, which take 10 minutes each to
// sort, should have come at 07:10, and the valley truck's at 07:20.
fn in_the_office(met: [Setback]) -> Stay {
  posted = [
    Posting { label: samples.label(100), enters: at(6, 20) },
    Posting { label: samples.label(1299, truck: :coast), enters: at(6, 0) },
    Posting { label: samples.label(1300, truck: :coast), enters: at(6, 5) },
    Posting { label: samples.label(1301, truck: :valley, district: :uplands), enters: at(6, 0) },
  ]
  mail = inbound.carry(posted, met).sorted_by(tray => tray.label.code)
  smooth = inbound.carry(posted, []).sorted_by(tray => tray.label.code)
  stays(mail[0], smooth[0].journey, mail, met, at(12, 0))[3]
}

test "a queue is blamed on whatever held up the truck that's ahead, and on nothing else" {
  trouble = each(
    Setback { from: at(6, 10), until: at(6, 55), stage: :plant_sort, trucks: [:coast] },
    Setback { from: at(6, 20), until: at(7, 0), stage: :loading, trucks: [:coast] },
    Setback { from: at(6, 30), until: at(7, 10), stage: :road, trucks: [:coast] },
  )
  bystander = each(
    // Another bench's mail is just as late.
    Setback { from: at(6, 40), until: at(7, 10), stage: :road, trucks: [:valley] },
    // This tray is held up, but catches its truck.
    Setback { from: at(6, 25), until: at(6, 35), stage: :plant_sort, trucks: [:last] },
    // The trouble begins once the coast truck is in.
    Setback { from: at(7, 55), until: at(9, 0), stage: :road, trucks: [:coast] },
  )
  stay = in_the_office([trouble, bystander])
  expect stay.lost() >= 5 and stay.causes == [trouble] and stay.waited_for_others
}
