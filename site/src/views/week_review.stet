// Which routes are worth holding, and which should always go.
import ../deciding
import ../desk
import ../questions
import ../rules/town { Route }
import ../rules/verdicts { RouteWeek, Verdict }
import ../words { signed_dollars }
import ./price_sliders { PriceSliders }
import ./week_table { WeekTable }

pub view WeekReview() {
  live routes = verdicts.try_every_hold()

  <main class="review">
    <header>
      <hgroup>
        <h2>"Which routes are worth holding?"</h2>
        <p>
          "Here each route has been held for all of its mail, on every morning that it was short. "
          "Pick a figure to add that hold to the morning's trial, and watch it play out. "
          "A standing cut-off is the one time that would have earned most over all six mornings."
        </p>
      </hgroup>
      <PriceSliders/>
    </header>
    <div class="groups">
      for verdict in Verdict.all {
        <Group
          verdict={verdict}
          routes={@routes.filter(tried => verdicts.judge(tried.nets(desk.prices)) == verdict)}
        />
      }
    </div>
    <WeekTable routes={@routes} on.watch={watch(value.0, value.1)}/>
  </main>
}

action watch(route: Route, weekday: Int) {
  restart if running

  if not await questions.make_way_for_full_wait(weekday, route) { return }
  desk.choose_morning(weekday)
  desk.jump_to(desk.morning.opens)
  deciding.hold([route])
  await next_draw()
  Window.focus("hold-{route.number}")
}

table meaning(verdict: Verdict) -> Str {
  :always_hold => "The full wait paid every time"
  :depends     => "The full wait paid on some mornings"
  :always_go   => "The full wait never paid"
}

view Group(verdict: Verdict, routes: [RouteWeek]) {
  live total = routes.sum(tried => tried.nets(desk.prices).sum())
  live paying = routes.filter(tried => tried.any_wait_pays(desk.prices))

  <section class="group is-{verdict.name}">
    <h3>"{verdict.label}: {routes.size.with_noun("route", "routes")}"</h3>
    if routes.is_empty() {
      <p>"There are none at these prices."</p>
    } else {
      <p class="meaning">
        "{meaning(verdict)}: " <b>{signed_dollars(@total)}</b> " over the week."
      </p>
      <p class="muted">{names(routes)}</p>
      if verdict == :always_go and not @paying.is_empty() {
        <p class="exceptions">"But a shorter wait did pay for {names(@paying)}."</p>
      }
    }
  </section>
}

fn names(routes: [RouteWeek]) -> Text { routes.map(tried => tried.route.name).join(", ") }
