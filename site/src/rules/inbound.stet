// Works out each tray's journey from the plant to its route's shelf. Nothing here knows about vans,
// so no hold can change any of it.
import ./clock { Minute }
import ./setbacks { Setback, Stage }
import ./town { District, Truck }
import ./trays { Journey, Label, Posting, Tray, as_posted }

const plant_sort_minutes = 12
const loading_minutes = 5
const pieces_sorted_a_minute = 130

pub fn carry(postings: [Posting], setbacks: [Setback]) -> List<Tray> {
  // No tray is lost, doubled or relabeled, and each enters the stream when it was due to.
  claim is_permutation(as_posted(result), postings)

  var landed = List<Tray>()
  for truck in Truck.all {
    landed.append(
      truck_in(truck, postings.filter(posting => posting.label.truck == truck), setbacks)
    )
  }

  sort_at_office(landed, setbacks)
}

// A tray that's still in the sorter after this makes its truck late.
pub fn loading_due(truck: Truck) -> Minute { truck.leaves - loading_minutes }

// A truck waits for the last of its trays to be sorted. Those that it brings still have to be
// given their turn at the office's benches.
fn truck_in(truck: Truck, load: [Posting], setbacks: [Setback]) -> List<Tray> {
  claim identical(as_posted(result), load)

  sorted = load.map(
    posting => finish(:plant_sort, posting.label, posting.enters, plant_sort_minutes, setbacks)
  )
  last_sorted = sorted.max() else return []
  loading_starts = max(last_sorted, loading_due(truck))

  var landed = List<Tray>()
  for index, posting in load {
    loaded = finish(:loading, posting.label, loading_starts, loading_minutes, setbacks)
    arrived = finish(:road, posting.label, loaded, truck.drive, setbacks)
    journey = Journey {
      entered: posting.enters,
      sorted: sorted[index],
      loaded,
      arrived,
      ready: arrived,
    }

    landed.push(Tray { label: posting.label, journey })
  }

  landed
}

// Each district has one bench, which sorts its trays one at a time, in the order that they came.
fn sort_at_office(take landed: List<Tray>, setbacks: [Setback]) -> List<Tray> {
  claim is_permutation(as_posted(result), as_posted(old landed))

  landed.sort_by(tray => (tray.journey.arrived, tray.journey.entered))
  var bench_free = Map<District, Minute>()
  for edit tray in landed {
    start = max(tray.journey.arrived, bench_free.get(tray.label.district) else 0)
    minutes = tray.label.pieces.ceil_div(pieces_sorted_a_minute)
    tray.journey.ready = finish(:office_sort, tray.label, start, minutes, setbacks)
    bench_free[tray.label.district] = tray.journey.ready
  }

  landed
}

fn finish(stage: Stage, label: Label, start: Minute, minutes: Int, all: [Setback]) -> Minute {
  met = all.filter(setback => setback.slows(stage, label.truck, label.district))
  start + setbacks.time_taken(start, minutes, met)
}
