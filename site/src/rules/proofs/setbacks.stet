// A job that's begun later, and meets at least the same setbacks, never ends sooner.
part of setbacks

spec fn worst_speed(time: Minute, setbacks: [Setback]) -> Int {
  claim 0 <= result <= 100
  claim every setback in setbacks {
    if setback.from <= time < setback.until { result <= setback.speed }
  }

  claim result == 100
    or (any setback in setbacks {
      setback.from <= time < setback.until and result == setback.speed
    })

  last = setbacks.last() else return 100
  others = worst_speed(time, setbacks[..setbacks.size - 1])
  if last.from <= time < last.until { min(others, last.speed) } else { others }
}

// This is in hundredths of a minute at the usual speed.
spec fn work_done(from: Minute, until: Minute, setbacks: [Setback]) -> Int {
  claim result >= 0
  decreases max(0, until - from)

  if until <= from { return 0 }
  work_done(from, until - 1, setbacks) + worst_speed(until - 1, setbacks)
}

proof fn less_is_done(
  start: Minute,
  later: Minute,
  until: Minute,
  few: [Setback],
  more: [Setback],
) {
  require start <= later
  require every setback in few { more.has(setback) }
  claim work_done(later, until, more) <= work_done(start, until, few)
  decreases max(0, until - later)

  if until > later { less_is_done(start, later, until - 1, few, more) }
}

pub proof fn later_job_ends_no_sooner(
  start: Minute,
  later: Minute,
  minutes: Int,
  few: [Setback],
  more: [Setback],
) {
  require start <= later
  require every setback in few { more.has(setback) }
  claim if time_taken(start, minutes, few) returns a
      and time_taken(later, minutes, more) returns b {
    start + a <= later + b
  }

  // By the time that the later job ends, the earlier one has had at least as much work done.
  if time_taken(later, minutes, more) returns b { less_is_done(start, later, later + b, few, more) }
}
