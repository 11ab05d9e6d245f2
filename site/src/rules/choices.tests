import ./clock { at }
import ./holds { Cutoff, Hold }
import ./mornings { week }
import ./samples

test "the choices are the soonest minute and each later tray's, in order, once each and by noon" {
  mail = [at(12, 1), at(9, 0), at(12, 0), at(8, 30), at(9, 0), at(7, 0)].map(
    ready => samples.tray(100, 0, ready)
  )
  real = Run { ..samples.day().runs[0], trays: mail }
  expect open_at(at(6, 0), real, []).map(choice => choice.leaves)
    == [at(8, 30), at(9, 0), at(12, 0)]
  expect open_at(at(9, 0), real, []).map(choice => choice.leaves) == [at(9, 0), at(12, 0)]
}

// Gives the van each cut-off in turn, until its mail is all ready.
fn every_cutoff(real: Run, setbacks: [Setback]) -> List<Choice> {
  var found = List<Choice>()
  for time in real.route.leaves..=at(12, 0) {
    hold = Hold { decided: at(8, 0), cutoffs: [Cutoff { given: at(8, 0), time }] }
    tried = holds.held_run(real, hold, setbacks)
    if tried.trip.departs < time { break }
    change = tried.score(day_ends).minus(real.score(day_ends))
    found.push(Choice { leaves: time, back: tried.trip.back, change })
  }

  found
}

test "after each piece of news, the best time is the one found by trying every cut-off" {
  set_time_limit(120s)
  morning = week[each(0..6)]
  for news in morning.setbacks {
    day = days.record(morning.known_at(news.from))
    for real in day.runs {
      tried = every_cutoff(real, day.setbacks)
      for from in 0..tried.size by 17 {
        open = open_at(tried[from].leaves, real, day.setbacks)
        for prices in samples.some_prices {
          most = tried[from..].map(choice => prices.net(choice.change)).max()
          expect best(open, prices)
            == tried[from..].first_where(choice => prices.net(choice.change) == most)
        }
      }
    }
  }
}
