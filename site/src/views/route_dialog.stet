// When one route's van leaves, and its trays, with the history of the one that's chosen.
import icons { Icon }
import widgets/dialog
import widgets/shortcuts
import ../commands
import ../desk
import ../rules/clock { time_text }
import ../rules/history
import ../rules/places
import ../rules/town { Route }
import ../rules/trays { Tray }
import ../rules/trips { Trip }
import ../words { duration }
import ./leaving { Leaving }
import ./route_lines { pickup_label, pickup_text }
import ./scrubber { Scrubber }
import ./transport { Transport }
import ./tray_history { TrayHistory }

pub view RouteDialog(route: Route, on.close) {
  // It opens on the tray that a held van would wait longest for.
  var chosen = desk.forecast.run(route.number).trays.max_by(tray => tray.journey.ready)?.label.code
  live mail = desk.recorded.run(route.number).trays.sorted_by(tray => tray.label.code).reversed()
  var listener = shortcuts.Listener()

  // A key press never leaves a dialog, so the page's own listener doesn't hear these.
  fn hear(key: KeyEvent) {
    if @listener.press(key, commands.for_the_clock) is some(shortcut) { commands.run(shortcut) }
  }

  <dialog.Dialog
    class="route-dialog"
    aria-label={route.name}
    on.close={on.close()}
    on.keydown={hear(event)}
  >
    <header>
      <hgroup>
        <h2>"Route {route.number}, {route.name}"</h2>
        <p>
          "{route.district.label}, {route.drive} minutes away. Due out at {time_text(route.leaves)}."
        </p>
      </hgroup>
      <button class="ghost icon" aria-label="Close" on.click={on.close()}>
        <Icon name={icons.x}/>
      </button>
    </header>
    <div class="timing"><Transport/><Scrubber label="Time in this history"/></div>
    <Leaving route={route}><Collections route={route}/></Leaving>
    <div class="halves">
      <ul class="trays" aria-label="Trays">
        for tray in @mail key tray.label.code {
          <li>
            <TrayButton
              tray={tray}
              aria-pressed={@chosen == tray.label.code}
              on.click={@chosen = tray.label.code}
            />
          </li>
        }
      </ul>
      if @mail.first_where(tray => @chosen == tray.label.code) is some(tray) {
        <TrayHistory tray={tray}/>
      }
    </div>
    <Van route={route}/>
  </dialog.Dialog>
}

view TrayButton(tray: Tray, ...button) {
  live place = places.place_of(tray, desk.recorded.run(tray.label.route).trip, desk.now)
  live lost = history.stalls(desk.stays(tray)).sum(stall => stall.lost())

  <button class="plain tray-button" ...>
    <b>{tray.label.code}</b>
    <span>"{tray.label.pieces} pieces"</span>
    if @place is some(place) {
      <span><i class="swatch at-{place.name}"></i>{place.label}</span>
    } else {
      <span class="muted">"Not in yet"</span>
    }
    if @lost > 0 { <span class="lost">"stalled {duration(@lost)}"</span> }
  </button>
}

// This and the collections put the route's lane into words, since its tooltips need a mouse.
view Van(route: Route) {
  live real = desk.forecast.run(route.number).trip
  live tried = desk.trial_forecast.run(route.number).trip

  <div class="van">
    <h3>"The van, as things stand"</h3>
    <p>
      <span>"Out from {time_text(@real.departs)} to {time_text(@real.back)}. "</span>
      if desk.decisions_so_far.has(route.number) {
        <span class="tried">
          "Trial: out from {time_text(@tried.departs)} to {time_text(@tried.back)}."
        </span>
      }
    </p>
    <p class="muted">"Doorstep scans on the real day: {streets_text(route, @real)}."</p>
  </div>
}

fn streets_text(route: Route, trip: Trip) -> Text {
  var begun = List<Text>()
  for street, visit in trip.visits {
    if visit.from >= trip.turns_back { break }
    begun.push("{route.street_name(street)} from {time_text(visit.from)}")
  }

  begun.join(", ")
}

view Collections(route: Route) {
  live real = desk.forecast.run(route.number).trip
  live tried = desk.trial_forecast.run(route.number).trip

  if route.pickups.is_empty() { return }
  <div class="collections">
    <h3>"Collections, as things stand"</h3>
    for pickup in route.pickups key pickup.name {
      <p>
        <span>"{pickup_label(pickup)}: {pickup_text(pickup, @real)}. "</span>
        if desk.decisions_so_far.has(route.number) {
          <span class="tried">"Trial: {pickup_text(pickup, @tried)}."</span>
        }
      </p>
    }
  </div>
}
