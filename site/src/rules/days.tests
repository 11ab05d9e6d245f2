import ./clock { at, day_ends }
import ./mornings { week }
import ./samples

test "a route's figures count the mail that's ready, upstream and delivered" {
  day = samples.day()
  run = day.run(1)
  expect (run.pieces_at(:ready, at(8, 0)), run.upstream(at(8, 0)), run.short_by())
    == (200, 500, 500)
  expect run.upstream(at(9, 57)) == 400
  expect run.score(day_ends) == Score { delivered: 200, overtime: 0, missed: 0 }
}

test "each day ends with all that was posted delivered or back at the office" {
  morning = week[each(0..6)]
  day = record(morning)
  settled = [Place.delivered, Place.left_behind, Place.brought_back]
  posted = trays.postings(morning).sum(posting => posting.label.pieces)
  expect day.entered(day_ends) == posted
  expect settled.sum(place => day.pieces_at(place, day_ends)) == posted
  expect day.pieces_at(:left_behind, day_ends) > 1000
}

test "a forecast agrees with the real day right up to the next piece of news" {
  morning = week[each(0..6)]
  real = record(morning)
  for setback in morning.setbacks {
    now = setback.from - 1
    forecast = record(morning.known_at(now))
    expect forecast.runs != real.runs
    expect forecast.score(now) == real.score(now)
    for place in Place.all {
      expect forecast.pieces_at(place, now) == real.pieces_at(place, now)
    }
  }
}
