import icons { Icon }
import widgets/menus
import ../desk
import ../rules/clock { time_text }
import ../rules/town { District, Route }
import ../rules/worth

// Acts on several routes at once.
pub view HoldMenu() {
  live paying = worth.paying_routes(desk.forecast, desk.prices)
  live waiting = town.routes.filter(route => desk.is_waiting(route))

  <div class="row">
    <menus.Menu id="hold-several" class="outlined">
      view label() { "Hold several" <Icon name={icons.chevron_down}/> }
      <HoldItem label="Every route that's short" routes={desk.holdable}/>
      <HoldItem
        label="Those that should pay"
        routes={desk.holdable.filter(route => @paying.has(route.number))}
      />
      <hr/>
      for district in District.all {
        <HoldItem
          label="Short in {district.label}"
          routes={desk.holdable.filter(route => route.district == district)}
        />
      }
      <hr/>
      <menus.MenuItem disabled={@waiting.is_empty()} on.click={desk.send(@waiting)}>
        "Send the waiting vans now ({@waiting.size})"
      </menus.MenuItem>
      if desk.now > desk.morning.opens {
        <menus.MenuItem on.click={desk.jump_to(desk.morning.opens)}>
          "Rewind to {time_text(desk.morning.opens)}, before any van left"
        </menus.MenuItem>
      }
    </menus.Menu>
    <button class="ghost" disabled={desk.decisions.is_empty()} on.click={clear()}>
      "Clear holds"
    </button>
  </div>
}

action clear() {
  skip if running

  // With nothing left to clear, the button is disabled and can't keep the focus.
  if await desk.take_back_all() { Window.focus("hold-several") }
}

view HoldItem(label: Str, routes: [Route]) {
  <menus.MenuItem disabled={routes.is_empty()} on.click={desk.hold(routes)}>
    "{label} ({routes.size})"
  </menus.MenuItem>
}
