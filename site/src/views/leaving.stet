// The part of a route's dialog that decides when its van leaves.
import ../deciding
import ../desk
import ../questions
import ../rules/choices
import ../rules/clock { Minute, time_text }
import ../rules/replay { Request }
import ../rules/town { Route }
import ./choice_table { ChoiceTable }
import ./cutoff_form { CutoffForm }

// What came of the last thing that was asked for here.
type Outcome = settled | unreadable | refused(Request) | overtaken

// `children` go under the cut-off, beside the choices.
pub view Leaving(route: Route, children: view()) {
  live departs = desk.trial.run(route.number).trip.departs
  live is_in_yard = desk.now < @departs
  live cutoff = desk.cutoff_for(route)
  live open = choices.open_at(desk.now, desk.forecast.run(route.number), desk.forecast.setbacks)

  // The reason is worked out afresh, so that it stays true as the clock moves.
  var outcome = Outcome.settled
  live refusal = if @outcome is :refused(request) and desk.answer(route, request) is :refused(why) {
    why
  } else {
    none
  }

  fn give(asked: Minute?) {
    match asked {
      none => @outcome = :unreadable
      some(time) => ask_for(if @cutoff is none { :first(time) } else { :change(time) })
    }
  }

  action ask_for(request: Request) {
    skip if running

    @outcome = :settled
    match deciding.give_time(route, request) {
      some(:refused(_)) => @outcome = :refused(request)
      some(:needs_a_yes(time)) => if await questions.overrule(route, time) == :overtaken {
        @outcome = :overtaken
      }
      some(:granted(_)) | none => {}
    }
  }

  // The tabindex catches the focus when the clock passes a choice, or the van leaves.
  <div class="leaving" tabindex="-1">
    if @is_in_yard {
      <div>
        <h3>"When to leave, against the real day by night"</h3>
        <ChoiceTable
          open={@open}
          can_pick_soonest={@cutoff is not none and desk.now < route.leaves}
          on.pick={give(value)}
        />
      </div>
    }
    <div class="order">
      <CutoffForm refusal={@refusal} is_unreadable={@outcome == :unreadable} on.give={give(value)}>
        if @is_in_yard and @cutoff is not none {
          <button type="button" on.click={ask_for(:ten_more)}>"Ten more minutes"</button>
        }
      </CutoffForm>
      <p role="status">
        if not @is_in_yard {
          van = if desk.decisions_so_far.has(route.number) { "The trial's van" } else { "The van" }
          <b>"{van} left at {time_text(@departs)}. "</b>
        }
        if @cutoff is some(cutoff) {
          <b class="given">
            "Its cut-off is {time_text(cutoff.time)}, given at {time_text(cutoff.given)}."
          </b>
        } else if @is_in_yard {
          <span class="muted">
            "Pick a time, or type one. A cut-off holds the van until then, or until its mail is all ready."
          </span>
        }
        if @outcome == :overtaken {
          <span class="loss">" Another tab has changed this hold, so your time wasn't given."</span>
        }
      </p>
      children()
    </div>
  </div>
}
