// A whole day, worked out once, and the figures that can be read from it at any minute.
import ./clock { Minute }
import ./inbound
import ./mornings { Morning }
import ./places { Place }
import ./setbacks { Setback }
import ./town { Route }
import ./trays { Posting, Tray, as_posted }
import ./trips { Trip }

// One route's share of a day.
pub data Run { route: Route, trays: List<Tray>, trip: Trip }

// The runs are in the order of the routes' numbers.
pub data Day { setbacks: List<Setback>, runs: List<Run> }

// Pieces delivered, minutes of overtime and collections missed.
pub data Score { delivered: Int, overtime: Int, missed: Int }

pub fn Score.minus(self, other: Score) -> Score {
  Score {
    delivered: @delivered - other.delivered,
    overtime: @overtime - other.overtime,
    missed: @missed - other.missed,
  }
}

pub fn total(scores: [Score]) -> Score {
  Score {
    delivered: scores.sum(score => score.delivered),
    overtime: scores.sum(score => score.overtime),
    missed: scores.sum(score => score.missed),
  }
}

// The day as it goes when every van leaves on time, with or without its mail.
pub fn record(morning: Morning) -> Day {
  // Every route has a run, which leaves on time and has only its own trays.
  claim result.runs.size == town.routes.size
  claim every index, run in result.runs {
    identical(run.route, town.routes[index]) and run.route.number == index + 1
  }

  claim every run in result.runs { run.trip.departs == run.route.leaves }
  claim every run in result.runs {
    every tray in run.trays { tray.label.route == run.route.number }
  }

  // Every tray that's posted is in the day, once, and no other is.
  claim is_permutation(as_posted(result.mail()), trays.postings(morning))

  posted = trays.postings(morning)
  mail = inbound.carry(posted, morning.setbacks)
  runs = town.routes.map(route => on_time(route, mail, morning.setbacks))
  proof town.routes_are_numbered_in_order()
  proof all_is_shared_out(posted, mail, runs)
  Day { setbacks: morning.setbacks, runs }
}

fn on_time(route: Route, mail: [Tray], setbacks: [Setback]) -> Run {
  claim identical(result.route, route) and result.trip.departs == route.leaves
  claim identical(result.trays, mail.filter(tray => tray.label.route == route.number))

  own = mail.filter(tray => tray.label.route == route.number)
  Run { route, trays: own, trip: trips.drive(route, own, route.leaves, setbacks) }
}

pub fn Day.run(self, route: Int) -> read Run { @runs[route - 1] }

pub fn Run.pieces_at(self, place: Place, now: Minute) -> Int {
  claim result == count_at(self, place, now)

  @trays.sum(tray => places.pieces_at(place, tray, @trip, now))
}

pub fn Run.entered(self, now: Minute) -> Int {
  claim result == count_entered(self, now)

  @trays.sum(tray => places.pieces_entered(tray, now))
}

pub fn Run.upstream(self, now: Minute) -> Int {
  Place.all.sum(place => if place.is_upstream { @pieces_at(place, now) } else { 0 })
}

// The pieces that the van leaves without.
pub fn Run.short_by(self) -> Int {
  @trays.sum(tray => if @trip.carries(tray) { 0 } else { tray.label.pieces })
}

pub fn Run.score(self, now: Minute) -> Score {
  Score {
    delivered: @pieces_at(:delivered, now),
    overtime: @trip.overtime(now),
    missed: @route.pickups.count(pickup => @trip.has_missed(pickup, now)),
  }
}

pub fn Day.pieces_at(self, place: Place, now: Minute) -> Int {
  claim result == @runs.sum(run => count_at(run, place, now))

  @runs.sum(run => run.pieces_at(place, now))
}

pub fn Day.entered(self, now: Minute) -> Int {
  claim result == @runs.sum(run => count_entered(run, now))

  @runs.sum(run => run.entered(now))
}

pub fn Day.score(self, now: Minute) -> Score { total(@runs.map(run => run.score(now))) }

// Returns how many pieces are in each place, in the order of `Place.all`.
pub fn Day.census(self, now: Minute) -> List<Int> {
  // On any day at all, they add up to what has entered the stream.
  claim result.sum() == @runs.sum(run => count_entered(run, now))

  proof totals_match(self, now)
  Place.all.map(place => @pieces_at(place, now))
}

proof fn totals_match(day: Day, now: Minute) {
  claim Place.all.sum(place => day.runs.sum(run => count_at(run, place, now)))
    == day.runs.sum(run => count_entered(run, now))

  // Counting place by place comes to the same as counting route by route.
  prove every run in day.runs {
    count_entered(run, now) == Place.all.sum(place => count_at(run, place, now))
  } by {
    route_totals_match(run, now)
  }

  sum_by_rows_or_columns(
    day.runs,
    Place.all,
    (run, place) => count_at(run, place, now),
    run => count_entered(run, now),
    place => day.runs.sum(run => count_at(run, place, now)),
  )
}

proof fn route_totals_match(run: Run, now: Minute) {
  claim count_entered(run, now) == Place.all.sum(place => count_at(run, place, now))

  sum_by_rows_or_columns(
    run.trays,
    Place.all,
    (tray, place) => places.pieces_at(place, tray, run.trip, now),
    tray => places.pieces_entered(tray, now),
    place => count_at(run, place, now),
  )
}

// These are Run.pieces_at and Run.entered in a proof's arithmetic, which can't overflow.
spec fn count_at(run: Run, place: Place, now: Minute) -> Int {
  run.trays.sum(tray => places.pieces_at(place, tray, run.trip, now))
}

spec fn count_entered(run: Run, now: Minute) -> Int {
  run.trays.sum(tray => places.pieces_entered(tray, now))
}

spec fn Day.mail(self) -> [Tray] { @runs.flat_map(run => run.trays) }

proof fn runs_share_out(mail: [Tray], runs: [Run]) {
  require every index, run in runs {
    identical(run.trays, mail.filter(tray => tray.label.route == index + 1))
  }

  claim is_permutation(
    runs.flat_map(run => run.trays),
    mail.filter(tray => 1 <= tray.label.route <= runs.size),
  )

  if runs.size > 0 { runs_share_out(mail, runs[..runs.size - 1]) }
}

proof fn all_is_shared_out(posted: [Posting], mail: [Tray], runs: [Run]) {
  require is_permutation(as_posted(mail), posted)
  require every posting in posted { 1 <= posting.label.route <= runs.size }
  require every index, run in runs {
    identical(run.trays, mail.filter(tray => tray.label.route == index + 1))
  }

  claim is_permutation(as_posted(runs.flat_map(run => run.trays)), posted)

  runs_share_out(mail, runs)
  permutation_all(as_posted(mail), posted, posting => 1 <= posting.label.route <= runs.size)
  prove every index, tray in mail { as_posted(mail)[index].label.route == tray.label.route }
  filter_all(mail, tray => 1 <= tray.label.route <= runs.size)
  permutation_map(runs.flat_map(run => run.trays), mail, tray => tray.posting())
}
