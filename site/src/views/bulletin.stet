import ../desk
import ../rules/arrivals
import ../rules/clock { time_text }

// The latest news, and what it means for the vans.
pub view Bulletin() {
  live shortfall = arrivals.shortfall(desk.forecast)
  live have_left = desk.recorded.runs.all(run => run.trip.departs <= desk.now)

  <div class="bulletin" role="status">
    if desk.known.setbacks.last() is some(latest) {
      <p class="news fresh" key={latest.from}>
        <time>{time_text(latest.from)}</time>" {latest.news}"
      </p>
    } else {
      <p class="news">"Nothing has gone wrong yet."</p>
    }
    <p class="outlook">
      if @shortfall is some(short) {
        verb = if short.ready > desk.now { "should be" } else { "was" }
        if @have_left {
          "{short.routes.with_noun("van", "vans")} left without {short.pieces.with_commas()} pieces. "
        } else {
          "{short.routes.with_noun("route is", "routes are")} short of {short.pieces.with_commas()} pieces. "
        }
        "The last tray {verb} ready at {time_text(short.ready)}."
      } else if @have_left {
        "The vans left nothing behind."
      } else {
        "Every tray should make its van."
      }
    </p>
  </div>
}
