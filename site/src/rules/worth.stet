// Puts a price on a hold, so that pieces, overtime and collections can be weighed together.
import json { Json }
import ./clock { Minute, last_call }
import ./days { Day, Run, Score }
import ./holds

pub const most_piece_cents = 60
pub const most_overtime_dollars = 120
pub const most_missed_dollars = 150

// Steps of $3 an hour keep a minute to whole cents, so that every total is exact.
pub const overtime_step = 3

// What it's worth to deliver a piece today, and what an hour of overtime and a missed collection
// cost.
pub data Prices { piece_cents: Int = 15, overtime_dollars: Int = 45, missed_dollars: Int = 40 }
  where 0 <= piece_cents <= most_piece_cents
    and 0 <= overtime_dollars <= most_overtime_dollars
    and overtime_dollars % overtime_step == 0
    and 0 <= missed_dollars <= most_missed_dollars

Prices is Json

// These take the change that a hold makes to a score, and return cents.
pub fn Prices.gain(self, change: Score) -> Int { change.delivered * @piece_cents }

pub fn Prices.cost(self, change: Score) -> Int {
  // Nothing is rounded away, so the routes' costs add up to the day's.
  claim result * 60
    == 100 * (change.overtime * @overtime_dollars + 60 * change.missed * @missed_dollars)

  change.overtime * @overtime_dollars * 100 / 60 + change.missed * @missed_dollars * 100
}

pub fn Prices.net(self, change: Score) -> Int { @gain(change) - @cost(change) }

// Returns what holding each route for all of its mail would change by the end of the day, in the
// order of the routes. It's none for a route that has nothing to wait for.
pub fn stakes(day: Day) -> List<Score?> { day.runs.map(run => stake(run, day)) }

fn stake(run: Run, day: Day) -> Score? {
  if run.short_by() == 0 { return none }
  stake_until(last_call, run, day)
}

// Returns what waiting for each late tray, and then going, would change. No other wait is worth
// trying, since it takes the same mail as one of these and leaves later.
pub fn stakes_by_tray(route: Int, day: Day) -> List<Score> {
  run = day.run(route)
  late = run.trays.filter(tray => not run.trip.carries(tray))
  late.map(tray => stake_until(tray.journey.ready, run, day))
}

// What waiting for a route's mail, until `time` at most, would change by night.
pub fn stake_until(time: Minute, run: Run, day: Day) -> Score {
  run.leaving_at(holds.end_of_wait(run, time), day.setbacks).change_by_night(run)
}

// Returns the numbers of the routes that are worth holding. A route that only breaks even isn't.
pub fn paying_routes(day: Day, prices: Prices) -> List<Int> {
  paying = day.runs.filter(run => stake(run, day) is some(change) and prices.net(change) > 0)
  paying.map(run => run.route.number)
}

// What holding just those routes is worth, in cents.
pub fn best_net(day: Day, prices: Prices) -> Int {
  stakes(day).sum(found => if found is some(change) { max(0, prices.net(change)) } else { 0 })
}
