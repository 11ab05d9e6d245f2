// The things that are drawn against the clock. Each places itself across the width of its parent.
import ../desk
import ../rules/clock { Minute, day_ends, day_starts }

// How far through the day a time is, as a percentage.
pub fn across(time: Minute) -> F64 { F64(time - day_starts) * 100.0 / F64(day_ends - day_starts) }

// A strip that's as wide as the day. Dragging along it moves the clock, though not with a finger,
// which needs to scroll.
pub view Lane(children: view()) {
  var pressed: Minute? = none
  var is_dragging = false

  // This waits for mousedown, since a pointerdown can't be told from the rest of a double click.
  fn start_dragging() {
    time = @pressed.take() else return
    @is_dragging = true
    desk.jump_to(time)
  }

  <div
    class="lane"
    on.pointerdown={@pressed = if event.touch { none } else { time_under(event) }}
    on.mousedown={if event.button == 0 { start_dragging() }}
    on.pointermove={if @is_dragging and time_under(event) is some(time) { desk.jump_to(time) }}
    on.mouseup={@is_dragging = false}
    on.pointercancel={@is_dragging = false}
  >
    children()
  </div>
}

fn time_under(event: PointerEvent) -> Minute? {
  if event.width <= 0.0 { return none }
  time = F64(day_starts) + event.x / event.width * F64(day_ends - day_starts)
  time.round().to_int_clamped(day_starts, day_ends)
}

// A length of time. The part that has passed is solid, and the part that's only expected is pale.
pub view Stretch(kind: Literal, from: Minute, until: Minute, tip: Str? = none) {
  live passed = desk.now.clamp(from, max(from, until)) - from

  if from < until {
    <span
      class="stretch {kind}"
      style.left="{across(from)}%"
      style.width="{across(until) - across(from)}%"
      data-tip={tip}
    >
      <i style.width="{F64(@passed) * 100.0 / F64(until - from)}%"></i>
    </span>
  }
}

// Something that happens at one minute.
pub view Mark(kind: Literal, time: Minute, tip: Str) {
  live is_ahead = time > desk.now

  <span
    class="mark {kind}"
    class.ahead={@is_ahead}
    style.left="{across(time)}%"
    data-tip={tip}
  ></span>
}

// These two are for the legend.
pub view StretchSample(kind: Literal) { <span class="stretch sample {kind}"><i></i></span> }

pub view MarkSample(kind: Literal) { <span class="mark sample {kind}"></span> }
