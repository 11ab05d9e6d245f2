// The things that are drawn against the clock. Each places itself across the width of its parent.
import ../desk
import ../rules/clock { Minute, day_ends, day_starts }

// How far through the day a time is, as a percentage.
pub fn across(time: Minute) -> F64 { F64(time - day_starts) * 100.0 / F64(day_ends - day_starts) }

// A length of time. The part that has passed is solid, and the part that's only expected is pale.
pub view Stretch(kind: Literal, from: Minute, until: Minute, tip: Str? = none) {
  live passed = desk.now.clamp(from, max(from, until)) - from

  if from < until {
    <span
      class="stretch {kind}"
      style.left="{across(from)}%"
      style.width="{across(until) - across(from)}%"
      data-tip={tip}
    >
      <i style.width="{F64(@passed) * 100.0 / F64(until - from)}%"></i>
    </span>
  }
}

// Something that happens at one minute.
pub view Mark(kind: Literal, time: Minute, tip: Str) {
  live is_ahead = time > desk.now

  <span
    class="mark {kind}"
    class.ahead={@is_ahead}
    style.left="{across(time)}%"
    data-tip={tip}
  ></span>
}
