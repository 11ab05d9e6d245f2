import ./clock { at }
import ./samples

const flat_tire = Setback { from: at(6, 45), until: at(8, 45), stage: :road }

// The tray is on the road from 06:30 to 08:55, where it would usually arrive at 06:55.
fn stays_at(now: Minute) -> List<Stay> {
  others = [
    Setback { ..flat_tire, trucks: [:coast] },
    Setback { ..flat_tire, from: at(6, 0), until: at(6, 30) },
  ]
  stays(
    samples.tray(100, 0, at(9, 0)),
    samples.tray(100, 0, at(7, 0)).journey,
    [flat_tire] + others,
    now,
  )
}

test "a history stops at the present" {
  expect stays_at(at(5, 59)).is_empty()
  expect stays_at(at(6, 40)).map(stay => (stay.minutes, stay.usual, stay.is_over))
    == [(10, 10, true), (20, 20, true), (10, 25, false)]
  expect stays_at(at(6, 40))[2].causes.is_empty()
}

test "a tray has stalled once it's five minutes overdue, and only its own setback is blamed" {
  expect stall(stays_at(at(6, 59))) is none
  expect stall(stays_at(at(7, 0)))?.lost() == 5
  worst = stall(stays_at(at(12, 0))) else panic("it stalled")
  expect (worst.place, worst.lost(), worst.causes) == (:truck, 120, [flat_tire])
}
