// A tray's scans up to now, written on its label.
import ../desk
import ../rules/clock { Minute, time_text }
import ../rules/history { Stay }
import ../rules/places { Place }
import ../rules/trays { Tray }
import ../rules/trips { Trip }
import ../words { duration }

pub view TrayHistory(tray: Tray) {
  live run = desk.recorded.run(tray.label.route)
  live stays = desk.stays(tray)
  live stalls = history.stalls(@stays)

  <article class="history">
    <h3>"Tray {tray.label.code}"</h3>
    <p class="muted">
      "{tray.label.pieces} pieces for {@run.route.street_name(tray.label.street)}, by the {tray.label.truck.label.lower_ascii()}"
    </p>
    if @stays.is_empty() { <p>"It hasn't reached the plant yet."</p> }
    <ol>
      for stay in @stays {
        <StayStep stay={stay} is_stall={@stalls.has(stay)}/>
      }
      if tray.journey.ready <= desk.now {
        <li>
          <time>{time_text(tray.journey.ready)}</time>
          <div>
            <b>"Sorted to its route"</b>
            <p class="fate">{fate(tray, @run.trip, desk.now)}</p>
            if desk.decisions_so_far.has(tray.label.route) {
              <p class="fate tried">
                "Trial: {fate(tray, desk.trial.run(tray.label.route).trip, desk.now)}"
              </p>
            }
          </div>
        </li>
      }
    </ol>
    if desk.now < tray.journey.ready {
      <p class="expected">"It should be ready at {time_text(desk.expected_ready(tray))}."</p>
    }
  </article>
}

view StayStep(stay: Stay, is_stall: Bool) {
  <li class.stall={is_stall}>
    <time>{time_text(stay.from)}</time>
    <div>
      <b>{stay.place.label}</b>
      if is_stall { " " <strong class="stamp">"Stalled here"</strong> }
      <p class="muted">
        "{duration(stay.minutes)}{if stay.is_over { "" } else { " so far" }}, usually {duration(stay.usual)}"
      </p>
      if is_stall {
        if stay.waited_for_others { <p class="cause">{wait_text(stay.place)}</p> }
        for cause in stay.causes key cause.from {
          <p class="cause">"{time_text(cause.from)}: {cause.news}"</p>
        }
      }
    </div>
  </li>
}

// A tray only waits for others on the dock, or in the office.
table wait_text(place: Place) -> Str {
  :plant_dock => "Its truck had to wait for other trays."
  else        => "It had to queue behind other late trays."
}

// What has become of a tray since it was sorted.
fn fate(tray: Tray, trip: Trip, now: Minute) -> Text {
  left = time_text(trip.departs)
  scanned = places.scanned(tray, trip, now)
  match places.place_of(tray, trip, now) {
    some(:left_behind) => "Left behind. Its van went at {left}."
    some(:van) => "In the van since {left}, with {scanned} of {tray.label.pieces} delivered."
    some(:delivered) =>
      "Delivered. The last doorstep scan was at {time_text(trip.visits[tray.label.street].until)}."
    some(:brought_back) =>
      "Out of daylight. {tray.label.pieces - scanned} came back at {time_text(trip.back)}."
    else => "Waiting for its van to leave."
  }
}
