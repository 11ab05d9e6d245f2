// What a hold was worth on each route, on each morning.
import fields
import extra/data_table

import ../desk
import ../rules/clock { Minute, time_text }
import ../rules/days { Score }
import ../rules/mornings { week }
import ../rules/town { Route }
import ../rules/verdicts { RouteWeek, Verdict }
import ../words { duration, signed, signed_dollars, signed_duration, tone }

data Summary {
  number: Int,
  route: Text,
  verdict: Verdict,
  cutoff: Minute?,
  cutoff_net: Int,
  delivered: Int,
  overtime: Int,
  missed: Int,
  net: Int,
}

Summary is fields.Fields

fn summarize(tried: RouteWeek) -> Summary {
  nets = tried.nets(desk.prices)
  Score { delivered, overtime, missed } = tried.total()
  standing = tried.standing_cutoff(desk.prices)
  Summary {
    number: tried.route.number,
    route: tried.route.name,
    verdict: verdicts.judge(nets),
    cutoff: standing?.time,
    cutoff_net: if standing is some(best) { desk.prices.net(best.change) } else { 0 },
    delivered,
    overtime,
    missed,
    net: nets.sum(),
  }
}

fn columns() -> List<data_table.Column> {
  var all: List<data_table.Column> = [
    data_table.column("route", "Route", width: 136),
    data_table.column("verdict", "Verdict", width: 112),
    data_table.column("cutoff_net", "Standing cut-off", width: 132),
  ]
  for morning in week {
    width = max(66, 28 + 6 * morning.title.size)
    all.push(
      data_table.column(
        morning.weekday,
        morning.title,
        width: width,
        numeric: true,
        has_data: false,
      )
    )
  }

  all + [
    data_table.column("delivered", "Pieces", width: 78),
    data_table.column("overtime", "Overtime", width: 92),
    data_table.column("missed", "Missed", width: 80),
    data_table.column("net", "Week", width: 84),
  ]
}

fn place_in_week(weekday: Str) -> Int {
  week.find_where(morning => morning.weekday == weekday)
    else panic("the other columns are mornings")
}

// `on.watch` is given a route, and a morning's place in the week.
pub view WeekTable(routes: [RouteWeek], on.watch: (Route, Int)) {
  live summaries = routes.map(tried => summarize(tried))
  live table = data_table.table(
    @summaries,
    summary => "{summary.number}",
    columns(),
    default_sort: "verdict,-net",
    is_paged: false,
  )

  <data_table.Table
    table={@table}
    label="The worth of each hold"
    class="week-table pin-first"
    cards={false}
  >
    view cell(summary, field) {
      tried = routes[summary.number - 1]
      match field {
        "route" => <span class="route-name">
          <small>{summary.number.zero_pad(2)}</small>" {tried.route.name}"
        </span>
        "verdict" => <span class="verdict is-{summary.verdict.name}">{summary.verdict.label}</span>
        "cutoff_net" => <span class="standing">
          if summary.cutoff is some(time) {
            <b>{time_text(time)}</b>
            " for "
            <span class="gain">{signed_dollars(summary.cutoff_net)}</span>
          } else {
            "On time"
          }
        </span>
        "delivered" => "{signed(summary.delivered)}"
        "overtime" => "{signed_duration(summary.overtime)}"
        "missed" => "{signed(summary.missed)}"
        "net" => <b class={tone(summary.net)}>{signed_dollars(summary.net)}</b>
        else => <Stake
          label="{tried.route.name} on {field}"
          stake={tried.stakes[place_in_week(field)]}
          on.watch={on.watch((tried.route, place_in_week(field)))}
        />
      }
    }
  </data_table.Table>
}

// The more that a hold gains or loses, the stronger its color.
view Stake(label: Str, stake: Score?, on.watch) {
  if stake is some(change) {
    net = desk.prices.net(change)
    <button
      class="plain stake {tone(net)}"
      aria-label="{signed_dollars(net)}: watch {label}"
      data-tip="{signed(change.delivered)} pieces, {duration(change.overtime)} of overtime, {change.missed.with_noun("collection", "collections")} missed"
      on.click={on.watch()}
    >
      <i style.opacity={0.08 + 0.32 * min(1.0, F64(net.abs()) / 120_00.0)}></i>
      <span>{signed_dollars(net)}</span>
    </button>
  } else {
    <span class="no-stake">"–"</span>
  }
}
