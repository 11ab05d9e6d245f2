// A tray's way to the office so far, and where it stalled.
import ./clock { Minute }
import ./inbound
import ./places { Place }
import ./setbacks { Setback, Stage }
import ./town { District, Truck }
import ./trays { Journey, Tray }

// A shorter delay than this is just the luck of the queue.
const least_stall = 5

// The time that a tray has spent in one place, beside what it would have on a smooth morning.
// `waited_for_others` says that some of its `causes` held up other trays, which it had to wait for.
pub data Stay {
  key place: Place,
  from: Minute,
  minutes: Int,
  usual: Int,
  is_over: Bool,
  causes: List<Setback>,
  waited_for_others: Bool,
}

pub fn Stay.lost(self) -> Int { @minutes - @usual }

// One stage of a tray's journey, with the truck and district that decide which setbacks it meets.
data Leg {
  place: Place,
  stage: Stage,
  from: Minute,
  until: Minute,
  truck: Truck,
  district: District,
}

fn Leg.is_hit_by(self, setback: Setback) -> Bool {
  setback.from < @until and @from < setback.until and setback.slows(@stage, @truck, @district)
}

fn leg_of(tray: Tray, place: Place, stage: Stage, from: Minute, until: Minute) -> Leg {
  Leg { place, stage, from, until, truck: tray.label.truck, district: tray.label.district }
}

fn in_sorter(tray: Tray) -> Leg {
  leg_of(tray, :plant_sorter, :plant_sort, tray.journey.entered, tray.journey.sorted)
}

fn by_truck(tray: Tray) -> List<Leg> {
  [
    leg_of(tray, :plant_dock, :loading, tray.journey.sorted, tray.journey.loaded),
    leg_of(tray, :truck, :road, tray.journey.loaded, tray.journey.arrived),
  ]
}

fn legs(tray: Tray) -> List<Leg> {
  in_office = leg_of(tray, :office_sort, :office_sort, tray.journey.arrived, tray.journey.ready)
  [in_sorter(tray)] + by_truck(tray) + [in_office]
}

// `smooth` is the same tray's journey with no setbacks, and `mail` is all of the morning's trays.
// Nothing after `now` is given away.
pub fn stays(tray: Tray, smooth: Journey, mail: [Tray], all: [Setback], now: Minute) -> List<Stay> {
  claim every stay in result { stay.from <= stay.from + stay.minutes <= now }
  claim every stay in result { stay.is_over or stay.from + stay.minutes == now }
  claim every stay in result {
    every cause in stay.causes { cause.from <= now }
  }

  // No tray is told of trouble that didn't happen. Nor is it told of another truck's, unless it
  // queued behind that truck's mail in the office.
  claim every stay in result {
    every cause in stay.causes {
      all.has(cause)
        and (cause.trucks.has(tray.label.truck)
          or (stay.place == :office_sort
            and (any other in mail {
              cause.trucks.has(other.label.truck)
                and other.label.district == tray.label.district
                and tray.journey.arrived < other.journey.ready < tray.journey.ready
            })))
    }
  }

  // The stays account for every minute since it entered, until it's ready.
  claim result.sum(stay => stay.minutes)
    == max(0, min(now, tray.journey.ready) - tray.journey.entered)

  usual = legs(Tray { ..tray, journey: smooth }).map(leg => leg.until - leg.from)
  known = setbacks.known_at(all, now)
  var so_far = List<Stay>()
  for index, leg in legs(tray) {
    if leg.from > now { break }
    awaited = awaited_legs(leg.place, tray, mail, now)
    held_others_up = known.filter(setback => awaited.any(other => other.is_hit_by(setback)))
    so_far.push(Stay {
      place: leg.place,
      from: leg.from,
      minutes: min(leg.until, now) - leg.from,
      usual: usual[index],
      is_over: leg.until <= now,
      causes: known.filter(setback => leg.is_hit_by(setback) or held_others_up.has(setback)),
      waited_for_others: not held_others_up.is_empty(),
    })
  }

  so_far
}

// The legs of other trays' journeys that this tray has had to wait for, in one place. On the dock,
// its truck waits for stragglers. In the office, it queues behind trays whose trucks came late.
fn awaited_legs(place: Place, tray: Tray, mail: [Tray], now: Minute) -> List<Leg> {
  claim every leg in result {
    leg.truck == tray.label.truck
      or (place == :office_sort
        and (any other in mail {
          other.label.truck == leg.truck and is_in_the_way(other, tray)
        }))
  }

  match place {
    :plant_dock => stragglers(tray.label.truck, mail, now, since: tray.journey.sorted)
    :office_sort => {
      ahead = mail.filter(other => is_in_the_way(other, tray))
      trucks = Truck.all.filter(truck => ahead.any(other => other.label.truck == truck))
      trucks.flat_map(truck => stragglers(truck, mail, now))
        + ahead.flat_map(other => by_truck(other))
    }
    else => []
  }
}

// The sorter's work on each tray that has kept a truck waiting, at any time from `since` to `now`.
fn stragglers(truck: Truck, mail: [Tray], now: Minute, since: Minute = 0) -> List<Leg> {
  waits_from = max(since, inbound.loading_due(truck))
  late =
    mail.filter(other => other.label.truck == truck and waits_from < min(other.journey.sorted, now))
  late.map(other => in_sorter(other))
}

// Whether another truck's tray was still ahead of this one at its bench when it came. Those from
// its own truck don't count, since they're ahead of it on any morning.
fn is_in_the_way(other: Tray, tray: Tray) -> Bool {
  other.label.district == tray.label.district
    and other.label.truck != tray.label.truck
    and tray.journey.arrived < other.journey.ready < tray.journey.ready
}

// The stays that have lost enough time to matter.
pub fn stalls(so_far: [Stay]) -> List<Stay> {
  // No place where a tray has lost five minutes goes unmarked, and no other is marked.
  claim every stay in so_far { result.has(stay) == (stay.minutes >= stay.usual + 5) }

  so_far.filter(stay => stay.lost() >= least_stall)
}
