// The lemmas behind the claims in days.stet.
part of days

proof fn totals_match(day: Day, now: Minute) {
  claim Place.all.sum(place => day.runs.sum(run => count_at(run, place, now)))
    == day.runs.sum(run => count_entered(run, now))

  // Counting place by place comes to the same as counting route by route.
  prove every run in day.runs {
    count_entered(run, now) == Place.all.sum(place => count_at(run, place, now))
  } by {
    route_totals_match(run, now)
  }

  sum_by_rows_or_columns(
    day.runs,
    Place.all,
    (run, place) => count_at(run, place, now),
    run => count_entered(run, now),
    place => day.runs.sum(run => count_at(run, place, now)),
  )
}

proof fn route_totals_match(run: Run, now: Minute) {
  claim count_entered(run, now) == Place.all.sum(place => count_at(run, place, now))

  sum_by_rows_or_columns(
    run.trays,
    Place.all,
    (tray, place) => places.pieces_at(place, tray, run.trip, now),
    tray => places.pieces_entered(tray, now),
    place => count_at(run, place, now),
  )
}

// Between them, the first few runs have each tray for the first few routes, once.
proof fn runs_share_out(mail: [Tray], runs: [Run]) {
  require every index, run in runs {
    identical(run.trays, mail.filter(tray => tray.label.route == index + 1))
  }

  claim is_permutation(
    runs.flat_map(run => run.trays),
    mail.filter(tray => 1 <= tray.label.route <= runs.size),
  )

  if runs.size > 0 { runs_share_out(mail, runs[..runs.size - 1]) }
}

// Nothing is posted for any other route, so no tray is left over.
proof fn all_is_shared_out(posted: [Posting], mail: [Tray], runs: [Run]) {
  require is_permutation(as_posted(mail), posted)
  require every posting in posted { 1 <= posting.label.route <= runs.size }
  require every index, run in runs {
    identical(run.trays, mail.filter(tray => tray.label.route == index + 1))
  }

  claim is_permutation(as_posted(runs.flat_map(run => run.trays)), posted)

  runs_share_out(mail, runs)
  filter_all(mail, tray => 1 <= tray.label.route <= runs.size)
}

// Counting route by route comes to the same as counting tray by tray.
proof fn entered_as_posted(runs: [Run], now: Minute) {
  claim runs.sum(run => count_entered(run, now))
    == pieces_due_by(as_posted(runs.flat_map(run => run.trays)), now)

  if runs.size > 0 { entered_as_posted(runs[..runs.size - 1], now) }
}
