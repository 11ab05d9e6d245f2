import icons { Icon }
import widgets/dialog
import widgets/menus
import widgets/toasts
import ../deciding
import ../desk
import ../questions
import ../rules/clock { Minute, time_text }
import ../rules/town { District, Route }
import ../rules/worth
import ./cutoff_form { CutoffForm }

// Acts on several routes at once.
pub view HoldMenu() {
  live paying = worth.paying_routes(desk.forecast, desk.prices)
  live waiting = town.routes.filter(route => desk.is_waiting(route))
  live best_waits = town.routes.filter_map(route => {
    time = (try desk.advice(route)).leaves
    if time <= route.leaves { return none }
    if desk.answer(route, :first(time)) is :granted(_) { (route, time) } else { none }
  })

  var asks_for_cutoff = false

  <div class="row">
    <menus.Menu id="hold-several" class="outlined">
      view label() { "Hold several" <Icon name={icons.chevron_down}/> }
      <HoldItem label="Every route that's short" routes={desk.holdable}/>
      <HoldItem
        label="Those that should pay"
        routes={desk.holdable.filter(route => @paying.has(route.number))}
      />
      <menus.MenuItem
        disabled={@best_waits.is_empty()}
        on.click={_ = deciding.give_first_cutoffs(@best_waits)}
      >
        "Each until its best time ({@best_waits.size})"
      </menus.MenuItem>
      <hr/>
      for district in District.all {
        <HoldItem
          label="Short in {district.label}"
          routes={desk.holdable.filter(route => route.district == district)}
        />
      }
      <hr/>
      <menus.MenuItem
        disabled={desk.decisions_so_far.is_empty()}
        on.click={@asks_for_cutoff = true}
      >
        "Cut-off for all held vans"
      </menus.MenuItem>
      <menus.MenuItem disabled={@waiting.is_empty()} on.click={deciding.send(@waiting)}>
        "Send the waiting vans now ({@waiting.size})"
      </menus.MenuItem>
      if desk.now > desk.morning.opens {
        <menus.MenuItem on.click={desk.jump_to(desk.morning.opens)}>
          "Rewind to {time_text(desk.morning.opens)}, before any van left"
        </menus.MenuItem>
      }
    </menus.Menu>
    <button class="ghost" disabled={desk.decisions.is_empty()} on.click={clear()}>
      "Clear holds"
    </button>
    if @asks_for_cutoff { <CutoffForAll on.close={@asks_for_cutoff = false}/> }
  </div>
}

view CutoffForAll(on.close) {
  var tried: Minute? = none
  var is_unreadable = false
  live refusal = if @tried is some(time) { desk.current.time_refusal(time) } else { none }

  fn give(asked: Minute?) {
    @tried = asked
    @is_unreadable = asked is none
    time = asked else return
    if desk.current.time_refusal(time) is not none { return }
    held = town.routes.filter(route => desk.decisions_so_far.has(route.number))
    given = deciding.give_first_cutoffs(held.map(route => (route, time)))
    toasts.show(
      "Cut-off of {time_text(time)}: set {given}, skipped {held.size - given}.",
      duration: 10s,
    )
    on.close()
  }

  <dialog.Dialog aria-label="Cut-off for all held vans" on.close={on.close()}>
    <h2>"Cut-off for all held vans"</h2>
    <p>
      "It's {time_text(desk.now)}. A van is skipped if it has left, already has a cut-off, or has "
      "orders that you gave later in the day."
    </p>
    <CutoffForm refusal={@refusal} is_unreadable={@is_unreadable} on.give={give(value)}/>
    <footer><button on.click={on.close()}>"Cancel"</button></footer>
  </dialog.Dialog>
}

action clear() {
  skip if running

  // With nothing left to clear, the button is disabled and can't keep the focus.
  if await questions.clear_holds() { Window.focus("hold-several") }
}

view HoldItem(label: Str, routes: [Route]) {
  <menus.MenuItem disabled={routes.is_empty()} on.click={deciding.hold(routes)}>
    "{label} ({routes.size})"
  </menus.MenuItem>
}
