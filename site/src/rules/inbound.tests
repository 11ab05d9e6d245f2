import ./clock { at }
import ./mornings { week }
import ./samples { label }

// These are for the last truck, which is due to leave at 07:15 and arrive at 07:55.
fn two_trays() -> List<Posting> {
  [
    Posting { label: label(260), enters: at(6, 30) },
    Posting { label: label(100), enters: at(6, 50) },
  ]
}

fn journeys(postings: [Posting], met: [Setback]) -> List<Text> {
  carry(postings, met).map(tray => {
    Journey { entered, sorted, loaded, arrived, ready } = tray.journey
    [entered, sorted, loaded, arrived, ready].map(clock.time_text).join(" ")
  })
}

test "on a smooth morning, trays keep to the timetable and then queue for the bench" {
  expect journeys(two_trays(), [])
    == ["06:30 06:42 07:15 07:55 07:57", "06:50 07:02 07:15 07:55 07:58"]
}

test "a truck waits for a tray that's stuck in the sorter" {
  jam = Setback { from: at(7, 0), until: at(7, 30), stage: :plant_sort }
  expect journeys(two_trays(), [jam])
    == ["06:30 06:42 07:37 08:17 08:19", "06:50 07:32 07:37 08:17 08:20"]
}

test "a setback spares other trucks and districts, and each district has its own bench" {
  postings = [
    Posting { label: label(100), enters: at(6, 30) },
    Posting { label: label(100, district: :dunes), enters: at(6, 31) },
    Posting { label: label(100, district: :uplands), enters: at(6, 32) },
  ]
  met = [
    Setback { from: at(7, 20), until: at(7, 50), stage: :road, districts: [:harbor] },
    Setback { from: at(7, 20), until: at(9, 0), stage: :road, trucks: [:coast] },
  ]
  expect journeys(postings, met) == [
    "06:31 06:43 07:15 07:55 07:56",
    "06:32 06:44 07:15 07:55 07:56",
    "06:30 06:42 07:15 08:25 08:26",
  ]
}

test "every tray that's posted reaches the office, once" {
  morning = week[each(0..6)]
  posted = trays.postings(morning)
  carried = carry(posted, morning.setbacks).map(tray => tray.label)
  expect carried.sorted_by(found => found.code) == posted.map(posting => posting.label)
  expect Set.of(carried.map(found => found.code)).size == carried.size
}

test "but for its setbacks, each morning's mail would all make its van" {
  for tray in carry(trays.postings(week[each(0..6)]), []) {
    expect tray.journey.ready <= town.routes[tray.label.route - 1].leaves
  }
}
