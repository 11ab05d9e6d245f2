// What can go wrong, and how long work takes once it has.
import ./clock { Minute }
import ./town { District, Truck }

part proofs/setbacks

// The work that's done on a tray, in order.
pub type Stage = plant_sort | loading | road | office_sort | streets

// From `from` until `until`, one stage runs at a percentage of its usual speed, for the mail of
// some trucks and districts. The office hears the `news` as the setback begins, and not before.
pub data Setback {
  from: Minute,
  until: Minute,
  stage: Stage,
  speed: Size = 0,
  trucks: List<Truck> = Truck.all,
  districts: List<District> = District.all,
  news: Text = "",
}

pub fn Setback.slows(self, stage: Stage, truck: Truck, district: District) -> Bool {
  @stage == stage and @trucks.has(truck) and @districts.has(district)
}

pub fn known_at(setbacks: [Setback], now: Minute) -> List<Setback> {
  claim every setback in result { setback.from <= now and setbacks.has(setback) }
  claim every setback in setbacks {
    if setback.from <= now { result.has(setback) }
  }

  setbacks.filter(setback => setback.from <= now)
}

// Returns how long a job that usually takes `minutes` takes if it's begun at `start`. Where
// setbacks overlap, the worst of them sets the speed.
pub fn time_taken(start: Minute, minutes: Int, setbacks: [Setback]) -> Size {
  // It ends at the first minute when its work is all done.
  claim work_done(start, start + result, setbacks) >= minutes * 100
  claim every time in start..start + result { work_done(start, time, setbacks) < minutes * 100 }

  var taken: Size = 0, work_left = minutes * 100
  while work_left > 0 {
    invariant work_left == minutes * 100 - work_done(start, start + taken, setbacks)

    work_left -= speed_at(start + taken, setbacks)
    taken += 1
  }

  taken
}

fn speed_at(time: Minute, setbacks: [Setback]) -> Int {
  claim result == worst_speed(time, setbacks)

  var speed = 100
  for setback in setbacks {
    if setback.from <= time < setback.until { speed = min(speed, setback.speed) }
  }

  speed
}
