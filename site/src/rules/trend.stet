// How a trial's gain and cost build up over the day.
import ./clock { Minute, day_ends, day_starts }
import ./days { Day }
import ./worth { Prices }

// These are in cents. The gain is below zero for as long as the held vans are catching up.
pub data Reading { time: Minute, gain: Int, cost: Int }

pub fn reading(real: Day, trial: Day, prices: Prices, time: Minute) -> Reading {
  change = trial.score(time).minus(real.score(time))
  Reading { time, gain: prices.gain(change), cost: prices.cost(change) }
}

pub fn readings(real: Day, trial: Day, prices: Prices) -> List<Reading> {
  var taken = List<Reading>()
  for time in day_starts..=day_ends by 15 { taken.push(reading(real, trial, prices, time)) }
  taken
}
