// A whole day, worked out once, and the figures that can be read from it at any minute.
import ./clock { Minute, day_ends }
import ./inbound
import ./mornings { Morning }
import ./places { Place }
import ./setbacks { Setback }
import ./town { Route }
import ./trays { Posting, Tray, as_posted, pieces_due_by }
import ./trips { Trip }

part proofs/days

// One route's share of a day.
pub data Run { route: Route, trays: List<Tray>, trip: Trip }

// The runs are in the order of the routes' numbers.
pub data Day { setbacks: List<Setback>, runs: List<Run> }

// Pieces delivered, minutes of overtime and collections missed.
pub data Score { delivered: Int, overtime: Int, missed: Int }

pub fn Score.minus(self, other: Score) -> Score {
  Score {
    delivered: @delivered - other.delivered,
    overtime: @overtime - other.overtime,
    missed: @missed - other.missed,
  }
}

pub fn total(scores: [Score]) -> Score {
  Score {
    delivered: scores.sum(score => score.delivered),
    overtime: scores.sum(score => score.overtime),
    missed: scores.sum(score => score.missed),
  }
}

// The day as it goes when every van leaves on time, with or without its mail.
pub fn record(morning: Morning) -> Day {
  // Every route has a run, which leaves on time and has only its own trays.
  claim result.runs.size == town.routes.size
  claim every index, run in result.runs {
    identical(run.route, town.routes[index]) and run.route.number == index + 1
  }

  claim every run in result.runs { run.trip.departs == run.route.leaves }
  claim every run in result.runs {
    every tray in run.trays { tray.label.route == run.route.number }
  }

  // Every tray that's posted is in the day, once, and no other is.
  claim is_permutation(as_posted(result.mail()), trays.postings(morning))

  posted = trays.postings(morning)
  mail = inbound.carry(posted, morning.setbacks)
  runs = town.routes.map(route => on_time(route, mail, morning.setbacks))
  proof all_is_shared_out(posted, mail, runs)
  Day { setbacks: morning.setbacks, runs }
}

fn on_time(route: Route, mail: [Tray], setbacks: [Setback]) -> Run {
  claim identical(result.route, route) and result.trip.departs == route.leaves
  claim identical(result.trays, mail.filter(tray => tray.label.route == route.number))

  own = mail.filter(tray => tray.label.route == route.number)
  Run { route, trays: own, trip: trips.drive(route, own, route.leaves, setbacks) }
}

pub fn Day.run(self, route: Int) -> read Run { @runs[route - 1] }

pub fn Run.pieces_at(self, place: Place, now: Minute) -> Int {
  claim result == count_at(self, place, now)

  @trays.sum(tray => places.pieces_at(place, tray, @trip, now))
}

pub fn Run.entered(self, now: Minute) -> Int {
  claim result == count_entered(self, now)

  @trays.sum(tray => places.pieces_entered(tray, now))
}

pub fn Run.ready_or_aboard(self, now: Minute) -> Int {
  claim result == count_ready_or_aboard(self, now)

  @pieces_at(:ready, now) + @pieces_at(:van, now)
}

pub fn Run.upstream(self, now: Minute) -> Int {
  Place.all.sum(place => if place.is_upstream { @pieces_at(place, now) } else { 0 })
}

// The pieces that the van leaves without.
pub fn Run.short_by(self) -> Int {
  @trays.sum(tray => if @trip.carries(tray) { 0 } else { tray.label.pieces })
}

pub fn Run.score(self, now: Minute) -> Score {
  Score {
    delivered: @pieces_at(:delivered, now),
    overtime: @trip.overtime(now),
    missed: @route.pickups.count(pickup => @trip.has_missed(pickup, now)),
  }
}

// The same run, if its van left at another minute.
pub fn Run.leaving_at(self, departs: Minute, setbacks: [Setback]) -> Run {
  Run { ..self, trip: trips.drive(@route, @trays, departs, setbacks) }
}

// What this run changes by night, against the same route's run on the real day.
pub fn Run.change_by_night(self, real: Run) -> Score {
  @score(day_ends).minus(real.score(day_ends))
}

pub fn Day.pieces_at(self, place: Place, now: Minute) -> Int {
  claim result == @runs.sum(run => count_at(run, place, now))

  @runs.sum(run => run.pieces_at(place, now))
}

pub fn Day.entered(self, now: Minute) -> Int {
  claim result == @runs.sum(run => count_entered(run, now))
  claim result == pieces_due_by(as_posted(@mail()), now)

  proof entered_as_posted(@runs, now)
  @runs.sum(run => run.entered(now))
}

pub fn Day.score(self, now: Minute) -> Score { total(@runs.map(run => run.score(now))) }

// Returns how many pieces are in each place, in the order of `Place.all`.
pub fn Day.census(self, now: Minute) -> List<Int> {
  // On any day at all, they add up to what has entered the stream.
  claim result.sum() == @runs.sum(run => count_entered(run, now))
  claim result.sum() == pieces_due_by(as_posted(@mail()), now)

  claim result.size == Place.all.size
  claim every place: Place {
    result[Int(place)] == @runs.sum(run => count_at(run, place, now))
  }

  claim result[Int(Place.ready)] + result[Int(Place.van)]
    == @runs.sum(run => count_ready_or_aboard(run, now))

  proof totals_match(self, now)
  proof entered_as_posted(@runs, now)
  Place.all.map(place => @pieces_at(place, now))
}

// These are a Run's figures in a proof's arithmetic, which can't overflow.
spec fn count_at(run: Run, place: Place, now: Minute) -> Int {
  run.trays.sum(tray => places.pieces_at(place, tray, run.trip, now))
}

pub spec fn count_ready_or_aboard(run: Run, now: Minute) -> Int {
  count_at(run, :ready, now) + count_at(run, :van, now)
}

spec fn count_entered(run: Run, now: Minute) -> Int {
  run.trays.sum(tray => places.pieces_entered(tray, now))
}

pub spec fn Day.mail(self) -> [Tray] { @runs.flat_map(run => run.trays) }
