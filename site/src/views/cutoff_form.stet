// Asks for the time of a cut-off, and says why if it's refused.
import ../rules/clock { Minute, last_call, read_time, time_text }
import ../rules/replay { Refusal }

// `on.give` gets none if what was typed isn't a time. `children` go beside its button.
pub view CutoffForm(
  refusal: Refusal?,
  is_unreadable: Bool,
  on.give: Minute?,
  children: view() = view() {},
) {
  var typed = ""

  <form class="cutoff-form" on.submit={on.give(read_time(@typed))}>
    <label>
      "Cut-off"
      <input inputmode="numeric" autocomplete="off" placeholder="hh:mm" value={edit @typed}/>
    </label>
    <button class="primary">"Set cut-off"</button>
    children()
    <p class="refusal loss" role="alert">
      if refusal is some(why) {
        {refusal_text(why)}
      } else if is_unreadable {
        "Give a time in hours and minutes, such as 09:05."
      }
    </p>
  </form>
}

fn refusal_text(refusal: Refusal) -> Text {
  match refusal {
    :too_soon => "A cut-off has to be later than the clock."
    :too_late => "A cut-off can't be later than {time_text(last_call)}."
    :has_left => "This van has already left. Rewind to give it a cut-off."
    :has_one(cutoff) => "This hold already has a cut-off of {time_text(cutoff.time)}, given at {time_text(cutoff.given)}. "
      + "It can be changed from then until the van leaves."
    :has_none => "This van has no cut-off to change."
  }
}
