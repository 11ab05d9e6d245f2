// The part of a route's dialog that decides when its van leaves.
import ../desk
import ../rules/clock { Minute, time_text }
import ../rules/town { Route }
import ./cutoff_form { CutoffForm }

pub view Leaving(route: Route) {
  // The reason is worked out afresh, so that it stays true as the clock moves.
  var refused: Minute? = none
  live refusal = if @refused is some(time) { desk.refusal(route, time) } else { none }

  fn give(asked: Minute?) {
    @refused = none
    if asked is some(time) and desk.cut_off([(route, time)]) == 0 { @refused = time }
  }

  <div class="leaving">
    <div class="order">
      <CutoffForm refusal={@refusal} on.give={give(value)}/>
      <p role="status">
        if desk.decisions_so_far.get(route.number)?.cutoff is some(cutoff) {
          <b class="given">
            "Its cut-off is {time_text(cutoff.time)}, given at {time_text(cutoff.given)}."
          </b>
        } else {
          <span class="muted">
            "A cut-off holds the van until then, or until its mail is all ready."
          </span>
        }
      </p>
    </div>
  </div>
}
