import ./clock { at }
import ./samples { bank }

fn leaving_at(time: Minute) -> Trip { drive(samples.route, samples.load, time, []) }

test "a van is out for longer with each tray that it takes" {
  expect leaving_at(at(8, 30)).back == at(15, 0)
  expect leaving_at(at(8, 59)).back == at(15, 29)
  expect leaving_at(at(9, 0)).back == at(15, 35)
  expect leaving_at(at(10, 0)).back == at(16, 55)
}

test "overtime runs from the end of the shift until the van is back" {
  expect leaving_at(at(9, 0)).overtime(at(19, 0)) == 0
  late = leaving_at(at(10, 0))
  expect [at(15, 0), at(16, 0), at(16, 20), at(19, 0)].map(now => late.overtime(now))
    == [0, 0, 20, 55]
}

test "a collection is made up to the minute that the customer closes" {
  expect leaving_at(at(9, 5)).collection(bank) == (:made, at(15, 40))
  late = leaving_at(at(9, 6))
  expect late.collection(bank) == (:customer_closed, at(11, 30))
  expect not late.has_missed(bank, at(11, 29)) and late.has_missed(bank, at(11, 30))
}

test "a collection is missed if the van is back after the evening truck" {
  patient = Pickup { ..bank, closes: at(17, 0) }
  expect leaving_at(at(10, 20)).collection(patient).0 == :made
  expect leaving_at(at(10, 21)).collection(patient) == (:missed_evening_truck, at(17, 15))
}

test "a carrier turns back at dusk" {
  trip = leaving_at(at(12, 0))
  expect (trip.finishes(4), trip.finishes(5), trip.back) == (at(17, 25), none, at(18, 10))
}

test "a street that's finished at the stroke of dusk counts as finished" {
  expect leaving_at(at(11, 15)).finishes(5) == dusk
  expect leaving_at(at(11, 16)).finishes(5) is none
}

test "ice slows the streets that are begun after it comes" {
  ice = Setback { from: at(13, 0), until: at(19, 0), stage: :streets, speed: 50 }
  expect drive(samples.route, samples.load, at(8, 30), [ice]).back == at(16, 0)
  elsewhere = Setback { ..ice, districts: [:uplands] }
  expect drive(samples.route, samples.load, at(8, 30), [elsewhere]).back == at(15, 0)
}
