// The part of a route's dialog that decides when its van leaves.
import ../desk
import ../rules/choices
import ../rules/clock { Minute, time_text }
import ../rules/town { Route }
import ./choice_table { ChoiceTable }
import ./cutoff_form { CutoffForm }

// `children` go under the cut-off, beside the choices.
pub view Leaving(route: Route, children: view()) {
  live departs = desk.trial.run(route.number).trip.departs
  live is_in_yard = desk.now < @departs
  live cutoff = desk.cutoff_for(route)
  live open = choices.open_at(desk.now, desk.forecast.run(route.number), desk.forecast.setbacks)

  // The reason is worked out afresh, so that it stays true as the clock moves.
  var refused: Minute? = none
  live refusal = if @refused is some(time) { desk.refusal(route, time) } else { none }

  fn give(asked: Minute?) {
    @refused = none
    if asked is some(time) and desk.cut_off([(route, time)]) == 0 { @refused = time }
  }

  // The tabindex catches the focus when the clock passes a choice.
  <div class="leaving" tabindex="-1">
    if @is_in_yard {
      <div>
        <h3>"When to leave, against the real day by night"</h3>
        <ChoiceTable open={@open} on.pick={give(value)}/>
      </div>
    }
    <div class="order">
      <CutoffForm refusal={@refusal} on.give={give(value)}/>
      <p role="status">
        if not @is_in_yard {
          van = if desk.decisions_so_far.has(route.number) { "The trial's van" } else { "The van" }
          <b>"{van} left at {time_text(@departs)}. "</b>
        }
        if @cutoff is some(cutoff) {
          <b class="given">
            "Its cut-off is {time_text(cutoff.time)}, given at {time_text(cutoff.given)}."
          </b>
        } else if @is_in_yard {
          <span class="muted">
            "Pick a time, or type one. A cut-off holds the van until then, or until its mail is all ready."
          </span>
        }
      </p>
      children()
    </div>
  </div>
}
