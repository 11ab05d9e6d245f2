import ../desk
import ../rules/clock { shift_ends, time_text }
import ../rules/town { Route }
import ../words { count_or_dash }
import ./lane { Lane }
import ./route_lines { RealLine }

pub view RouteRow(route: Route) {
  live real = desk.recorded.run(route.number)
  live expected = desk.forecast.run(route.number)
  live ready = @real.pieces_at(:ready, desk.now) + @real.pieces_at(:van, desk.now)
  live upstream = @real.upstream(desk.now)

  <li id="route-{route.number}" class="board-row route">
    <span class="name"><small>{route.number.zero_pad(2)}</small>{route.name}</span>
    <span class="figure ready">{count_or_dash(@ready)}</span>
    <span class="figure upstream" class.short={@upstream > 0 and @expected.short_by() > 0}>
      {count_or_dash(@upstream)}
    </span>
    <Lane><RealLine run={@expected}/></Lane>
    <span class="figure back" class.over={@expected.trip.back > shift_ends}>
      {time_text(@expected.trip.back)}
    </span>
  </li>
}
