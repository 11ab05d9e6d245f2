import icons { Icon }
import ../deciding
import ../desk
import ../questions
import ../rules/clock { time_text }
import ../rules/town { Route }

// One button holds a route or takes the hold back. Another appears while its van is waiting.
pub view HoldButtons(route: Route) {
  live hold = desk.decisions.get(route.number)
  live is_ahead = @hold is some(hold) and hold.decided > desk.now
  live has_left = desk.now >= route.leaves
  live is_short = desk.forecast.run(route.number).short_by() > 0
  live tip = if @hold is some(hold) {
    "Held from {time_text(hold.decided)}. Press to take that back."
  } else if @has_left {
    "It left at {time_text(route.leaves)}. Rewind to {time_text(desk.morning.opens)} and hold it."
  } else {
    "Keep this van until all of its mail is ready."
  }

  // The tabindex catches the focus when Go is removed.
  <div class="action" tabindex="-1">
    <button
      id="hold-{route.number}"
      class="plain hold"
      class.quiet={@has_left or not @is_short}
      class.ahead={@is_ahead}
      aria-label="Hold {route.name}"
      aria-pressed={@hold is not none}
      data-tip={@tip}
      on.click={toggle(route)}
    >
      if @hold is none and @has_left { <Icon name={icons.rotate_ccw}/> }
      if @hold is none { "Hold" } else { "Held" }
    </button>
    if desk.is_waiting(route) {
      <button
        class="plain send"
        aria-label="Go now: {route.name}"
        data-tip="Stop waiting, and leave with what's ready."
        on.click={deciding.send([route])}
      >
        "Go"
      </button>
    }
  </div>
}

action toggle(route: Route) {
  skip if running

  if desk.decisions.has(route.number) { return await questions.take_back(route) }
  if desk.now >= route.leaves { desk.jump_to(desk.morning.opens) }
  deciding.hold([route])
}
