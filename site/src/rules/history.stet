// A tray's way to the office so far, and where it stalled.
import ./clock { Minute }
import ./inbound
import ./places { Place }
import ./setbacks { Setback, Stage }
import ./trays { Journey, Tray }

// A shorter delay than this is just the luck of the queue.
const least_stall = 5

// The time that a tray has spent in one place, beside what it would have on a smooth morning.
pub data Stay {
  key place: Place,
  from: Minute,
  minutes: Int,
  usual: Int,
  is_over: Bool,
  causes: List<Setback>,
}

pub fn Stay.lost(self) -> Int { @minutes - @usual }

// Whether its truck was waiting for trays that were still in the sorter.
pub fn Stay.truck_waited(self) -> Bool {
  @place == :plant_dock and @causes.any(cause => cause.stage == :plant_sort)
}

// Whether it queued behind trays that had been held up on their way to the office.
pub fn Stay.queued(self) -> Bool {
  @place == :office_sort and @causes.any(cause => cause.stage != :office_sort)
}

data Leg { place: Place, stage: Stage, from: Minute, until: Minute }

fn in_sorter(journey: Journey) -> Leg {
  Leg { place: :plant_sorter, stage: :plant_sort, from: journey.entered, until: journey.sorted }
}

fn by_truck(journey: Journey) -> List<Leg> {
  [
    Leg { place: :plant_dock, stage: :loading, from: journey.sorted, until: journey.loaded },
    Leg { place: :truck, stage: :road, from: journey.loaded, until: journey.arrived },
  ]
}

fn legs(journey: Journey) -> List<Leg> {
  [in_sorter(journey)] + by_truck(journey) + [
    Leg { place: :office_sort, stage: :office_sort, from: journey.arrived, until: journey.ready },
  ]
}

// `smooth` is the same tray's journey with no setbacks, and `mail` is all of the morning's trays.
// Nothing after `now` is given away.
pub fn stays(tray: Tray, smooth: Journey, mail: [Tray], all: [Setback], now: Minute) -> List<Stay> {
  claim every stay in result { stay.from <= stay.from + stay.minutes <= now }
  claim every stay in result { stay.is_over or stay.from + stay.minutes == now }
  claim every stay in result {
    every cause in stay.causes { cause.from <= now }
  }

  // No tray is told of trouble that didn't happen. Nor is it told of another truck's, unless it
  // queued behind that truck's mail in the office.
  claim every stay in result {
    every cause in stay.causes {
      all.has(cause)
        and (cause.trucks.has(tray.label.truck)
          or (stay.place == :office_sort
            and (any other in mail {
              cause.trucks.has(other.label.truck)
                and other.label.district == tray.label.district
                and tray.journey.arrived < other.journey.ready < tray.journey.ready
            })))
    }
  }

  // The stays account for every minute since it entered, until it's ready.
  claim result.sum(stay => stay.minutes)
    == max(0, min(now, tray.journey.ready) - tray.journey.entered)

  usual = legs(smooth).map(leg => leg.until - leg.from)
  var so_far = List<Stay>()
  for index, leg in legs(tray.journey) {
    if leg.from > now { break }
    awaited = if leg.place == :plant_dock { stragglers(tray, mail, now) } else { List<Tray>() }
    ahead = if leg.place == :office_sort {
      mail.filter(other => is_in_the_way(other, tray))
    } else {
      List<Tray>()
    }

    causes = setbacks.known_at(all, now).filter(setback => {
      is_hit(leg, tray, setback)
        or awaited.any(other => is_hit(in_sorter(other.journey), other, setback))
        or made_late(ahead, mail, setback)
    })

    minutes = min(leg.until, now) - leg.from
    so_far.push(Stay {
      place: leg.place,
      from: leg.from,
      minutes,
      usual: usual[index],
      is_over: leg.until <= now,
      causes,
    })
  }

  so_far
}

// The trays that have kept this one's truck waiting, while it was on the dock.
fn stragglers(tray: Tray, mail: [Tray], now: Minute) -> List<Tray> {
  waits_from = max(tray.journey.sorted, inbound.loading_due(tray.label.truck))
  mail.filter(
    other => other.label.truck == tray.label.truck and waits_from < min(other.journey.sorted, now)
  )
}

// Whether another truck's tray was still ahead of this one at its bench when it came. Those from
// its own truck don't count, since they're ahead of it on any morning.
fn is_in_the_way(other: Tray, tray: Tray) -> Bool {
  other.label.district == tray.label.district
    and other.label.truck != tray.label.truck
    and tray.journey.arrived < other.journey.ready < tray.journey.ready
}

// Whether a setback held up the truck that brought any of these trays.
fn made_late(brought: [Tray], mail: [Tray], setback: Setback) -> Bool {
  if brought.is_empty() { return false }
  kept_waiting = mail.any(other => {
    inbound.loading_due(other.label.truck) < other.journey.sorted
      and is_hit(in_sorter(other.journey), other, setback)
      and brought.any(tray => tray.label.truck == other.label.truck)
  })

  kept_waiting or brought.any(tray => by_truck(tray.journey).any(leg => is_hit(leg, tray, setback)))
}

fn is_hit(leg: Leg, tray: Tray, setback: Setback) -> Bool {
  overlaps = setback.from < leg.until and leg.from < setback.until
  overlaps and setback.slows(leg.stage, tray.label.truck, tray.label.district)
}

// The stays that have lost enough time to matter.
pub fn stalls(so_far: [Stay]) -> List<Stay> {
  // No place where a tray has lost five minutes goes unmarked, and no other is marked.
  claim every stay in so_far { result.has(stay) == (stay.minutes >= stay.usual + 5) }

  so_far.filter(stay => stay.lost() >= least_stall)
}
