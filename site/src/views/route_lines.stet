// A route's day, drawn against the clock.
import ../rules/clock { Minute, shift_ends, time_text }
import ../rules/days { Run }
import ../rules/town { Pickup }
import ../rules/trays { Tray }
import ../rules/trips { Trip }
import ./lane { Mark, Stretch }

pub view RealLine(run: Run) {
  trip = run.trip

  <Stretch kind="driving" from={trip.departs} until={trip.back}/>
  for street, visit in trip.visits key street {
    <Stretch
      kind="street"
      from={visit.from}
      until={min(visit.until, trip.turns_back)}
      tip="{run.route.street_name(street)}: doorstep scans from {time_text(visit.from)}"
    />
  }
  <Stretch
    kind="overtime"
    from={shift_ends}
    until={trip.back}
    tip="Overtime until {time_text(trip.back)}"
  />
  for tray in run.trays key tray.label.code {
    <Mark
      kind={if trip.carries(tray) { "tray" } else { "late-tray" }}
      time={tray.journey.ready}
      tip={tray_tip(tray)}
    />
  }
  for pickup in run.route.pickups key pickup.name {
    (outcome, settled) = trip.collection(pickup)
    if outcome == :made {
      <Mark
        kind="collected"
        time={trip.visits[pickup.street].until}
        tip="{pickup_label(pickup)}: {pickup_text(pickup, trip)}"
      />
    } else {
      <Mark kind="missed" time={settled} tip="{pickup_label(pickup)}: {pickup_text(pickup, trip)}"/>
    }
  }
}

// The faint line beneath, which begins at the decision to hold.
pub view TrialLine(run: Run, decided: Minute) {
  trip = run.trip

  <Stretch
    kind="trial-wait"
    from={decided}
    until={trip.departs}
    tip="Trial: waits until {time_text(trip.departs)}"
  />
  <Stretch
    kind="trial-trip"
    from={trip.departs}
    until={trip.back}
    tip="Trial: out from {time_text(trip.departs)} to {time_text(trip.back)}"
  />
  <Stretch
    kind="trial-overtime"
    from={shift_ends}
    until={trip.back}
    tip="Trial: overtime until {time_text(trip.back)}"
  />
  for pickup in run.route.pickups key pickup.name {
    (outcome, settled) = trip.collection(pickup)
    if outcome != :made {
      <Mark
        kind="trial-missed"
        time={settled}
        tip="{pickup_label(pickup)}, in the trial: {pickup_text(pickup, trip)}"
      />
    }
  }
}

fn tray_tip(tray: Tray) -> Text {
  "Tray {tray.label.code}: {tray.label.pieces} pieces, ready at {time_text(tray.journey.ready)}"
}

pub fn pickup_label(pickup: Pickup) -> Text {
  "{pickup.name} (closes at {time_text(pickup.closes)})"
}

pub fn pickup_text(pickup: Pickup, trip: Trip) -> Text {
  reached = time_text(trip.visits[pickup.street].until)
  match trip.collection(pickup).0 {
    :made => "collection at {reached}"
    :customer_closed => "not collected by {time_text(pickup.closes)}"
    :missed_evening_truck => "collected at {reached}, but too late for the evening truck"
  }
}
