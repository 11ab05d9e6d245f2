import ../desk
import ../rules/clock { shift_ends, time_text }
import ../rules/town { Route }
import ../words { count_or_dash, signed_dollars, tone }
import ./hold_buttons { HoldButtons }
import ./lane { Lane }
import ./route_lines { RealLine, TrialLine }

pub view RouteRow(route: Route, on.open) {
  live real = desk.recorded.run(route.number)
  live expected = desk.forecast.run(route.number)
  live tried = desk.trial_forecast.run(route.number)
  live hold = desk.decisions_so_far.get(route.number)
  live cutoff = desk.cutoff_for(route)
  live ready = @real.ready_or_aboard(desk.now)
  live held_ready = desk.trial.run(route.number).ready_or_aboard(desk.now)
  live upstream = @real.upstream(desk.now)
  live advice = desk.advice(route)

  <li id="route-{route.number}" class="board-row route">
    <button
      class="plain name"
      aria-label="Trays for {route.name}"
      data-tip="Give it a cut-off, or see where its trays stalled."
      on.click={on.open()}
    >
      <small>{route.number.zero_pad(2)}</small><span>{route.name}</span>
    </button>
    <span class="figure ready">{count_or_dash(@ready)}</span>
    if @hold is not none {
      <span class="figure held-ready">{count_or_dash(@held_ready)}</span>
    }
    <span class="figure upstream" class.short={@upstream > 0 and @expected.short_by() > 0}>
      {count_or_dash(@upstream)}
    </span>
    <HoldButtons route={route}/>
    <Lane>
      <RealLine run={@expected}/>
      if @hold is some(hold) { <TrialLine run={@tried} decided={hold.decided}/> }
    </Lane>
    <span class="figure back" class.over={@expected.trip.back > shift_ends}>
      {time_text(@expected.trip.back)}
    </span>
    if @advice is some(best) {
      <span class="advice">
        if best.leaves == route.leaves {
          "Best: go on time"
        } else {
          "Best: go {time_text(best.leaves)}, {signed_dollars(desk.prices.net(best.change))}"
        }
      </span>
    }
    if @cutoff is some(cutoff) {
      <span class="figure cutoff">{time_text(cutoff.time)}</span>
    }
    if @hold is not none {
      net = desk.prices.net(@tried.change_by_night(@expected))
      <span class="figure held-back">{time_text(@tried.trip.back)}</span>
      <span class="figure worth {tone(net)}">{signed_dollars(net)}</span>
    }
  </li>
}
