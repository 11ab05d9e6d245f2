// Drives the page beside a plain model of its clocks and holds, which is written from README.md.
import random
import test_tabs { BrowserTab, open_tab }
import ./driving { enter_cutoff, pick_morning, row, scrub_to, time_shown }
import ./rules/clock { at, time_text }
import ./rules/trips
import ./words

with test_tabs

// With so few mornings, routes and times, random steps often meet.
table Weekday | index: Int {
  wednesday   | 2
  friday      | 4
}

table Van     | number: Int {
  trade_park  | 22
  glasshouses | 28
}

table Time       | minute: Minute {
  early          | at(7, 0)
  one_is_due     | at(8, 35)
  one_has_left   | at(8, 36)
  both_have_left | at(8, 46)
  later          | at(8, 50)
  much_later     | at(10, 30)
}

// `cut_off` declines if it's asked about orders ahead, and `overrule` agrees.
type Step =
  | choose(Weekday)
  | scrub(Time)
  | press_hold(Van)
  | press_go(Van, Time)
  | cut_off(Van, Time)
  | overrule(Van, Time)
  | clear
  | reload

// The minute at which each route was held and sent, and the cut-off that it was told at each
// minute.
data Model {
  morning: Morning,
  now: Minute = at(8, 10),
  held: Map<Int, Minute> = Map(),
  sent: Map<Int, Minute> = Map(),
  cutoffs: Map<Int, Map<Minute, Minute>> = Map(),
}

fn Model.has_come(self, time: Minute?) -> Bool { time is some(minute) and minute <= @now }

// The last time that a van has heard by `until`. It hears no more once one of them has sent it.
fn Model.cutoff_by(self, route: Route, until: Minute) -> Minute? {
  told = try @cutoffs.get(route.number)
  var heard: Minute? = none
  for minute in 0..=until {
    if heard is some(time) and time <= minute and route.leaves <= minute { break }
    if told.get(minute) is some(time) { heard = time }
  }

  heard
}

// A van that Go has sent hears no more either.
fn Model.cutoff(self, route: Route) -> Minute? {
  @cutoff_by(route, min(@now, @sent.get(route.number) else @now))
}

// A route's projected trip on the real day, and in the trial.
fn Model.trips(self, route: Route) -> (trips.Trip, trips.Trip) {
  heard = @morning.setbacks.filter(setback => @has_come(setback.from))
  mail = days.record(Morning { ..@morning, setbacks: heard }).run(route.number).trays
  (sent, cutoff) = (@sent.get(route.number), @cutoff(route))
  var departs = route.leaves
  while @has_come(@held.get(route.number)) and mail.any(tray => tray.journey.ready > departs) {
    if departs == at(12, 0) or (@has_come(sent) and sent == departs) { break }
    if cutoff is some(time) and time <= departs { break }
    departs += 1
  }

  (trips.drive(route, mail, route.leaves, heard), trips.drive(route, mail, departs, heard))
}

fn Model.is_waiting(self, route: Route) -> Bool { route.leaves <= @now < @trips(route).1.departs }

fn scrub(tab: BrowserTab, edit model: Model, time: Time) {
  scrub_to(tab, time.minute)
  model.now = time.minute
}

fn press_hold(tab: BrowserTab, edit model: Model, route: Route) {
  tab.click("Hold {route.name}")
  lost = [
    model.sent.swap_remove(route.number).map(sent => "your order to go at {time_text(sent)}"),
    model.cutoff_by(route, at(19, 0)).map(time => "your cut-off of {time_text(time)}"),
  ].filter_map(order => order)
  _ = model.cutoffs.swap_remove(route.number)
  if not lost.is_empty() {
    expect tab.is_visible("This also forgets {lost.join(" and ")}.")
    tab.click("Take back")
  }

  if model.held.swap_remove(route.number) is not none { return }
  if model.now >= route.leaves { model.now = at(8, 10) }
  model.held[route.number] = model.now
}

fn press_go(tab: BrowserTab, edit model: Model, route: Route) {
  if not model.is_waiting(route) { return }
  tab.click("Go now: {route.name}")
  model.sent[route.number] = model.now
}

// What a van was told later than the clock, in the question's words.
fn Model.orders_ahead(self, route: Route) -> List<Text> {
  var ahead = List<Text>()
  if @sent.get(route.number) is some(sent) and sent > @now {
    ahead.push("your order to go at {time_text(sent)}")
  }

  told = @cutoffs.get(route.number) else return ahead
  for index, minute in told.keys().sorted() {
    if minute <= @now { continue }
    kind = if index == 0 { "cut-off of" } else { "change to" }
    ahead.push("your {kind} {time_text(told.get(minute) else 0)} (given at {time_text(minute)})")
  }

  ahead
}

fn try_cutoff(tab: BrowserTab, edit model: Model, route: Route, time: Minute, agrees: Bool) {
  tab.click("Trays for {route.name}")
  enter_cutoff(tab, time_text(time))
  ahead = model.orders_ahead(route)
  is_refused = model.trips(route).1.departs <= model.now or time <= model.now
  is_asked = not is_refused and not ahead.is_empty()
  expect tab.is_visible("Replace") == is_asked
  if is_asked {
    expect tab.is_visible("A cut-off of {time_text(time)} forgets {words.listed(ahead)}.")
    tab.click(if agrees { "Replace" } else { "Keep mine" })
  }

  tab.press("escape")
  if is_refused or (if is_asked { not agrees } else { model.cutoff(route) == time }) { return }
  if not model.has_come(model.held.get(route.number)) { model.held[route.number] = model.now }
  _ = model.sent.swap_remove(route.number)
  given = model.now
  edit told = model.cutoffs.get_or_insert(route.number, Map())
  told.retain((minute, _) => minute < given)
  told[given] = time
}

fn expect_to_match(tab: BrowserTab, model: Model) {
  expect time_shown(tab) == time_text(model.now)
  for van in Van.all {
    route = town.routes[van.number - 1]
    (real, tried) = model.trips(route)
    var returns: List<Text> = [time_text(real.back)]
    if model.cutoff(route) is some(time) { returns.push(time_text(time)) }
    if model.has_come(model.held.get(route.number)) { returns.push(time_text(tried.back)) }
    expect row(tab, route.number, ".back, .cutoff, .held-back") == returns
    expect tab.attribute("Hold {route.name}", "aria-pressed") == "{model.held.has(route.number)}"
    expect tab.is_visible("Go now: {route.name}") == model.is_waiting(route)
  }
}

fn follow(steps: [Step]) {
  tab = open_tab("/")
  var models = week.map(each_morning => Model { morning: each_morning }), shown = 0
  for step in steps {
    if step is :choose(day) { shown = day.index }
    if step is :reload {
      shown = 0
      for edit reopened in models { reopened.now = at(8, 10) }
    }

    edit model = models[shown]
    match step {
      :choose(_) => pick_morning(tab, model.morning.weekday)
      :scrub(time) => scrub(tab, edit model, time)
      :press_hold(van) => press_hold(tab, edit model, town.routes[van.number - 1])
      :press_go(van, time) => {
        scrub(tab, edit model, time)
        press_go(tab, edit model, town.routes[van.number - 1])
      }
      :cut_off(van, time) | :overrule(van, time) => try_cutoff(
        tab,
        edit model,
        town.routes[van.number - 1],
        time.minute,
        step is :overrule(_, _),
      )
      :clear => if not model.held.is_empty() {
        tab.click("Clear holds")
        var held = model.held.size.with_noun("hold", "holds")
        if model.cutoffs.size > 0 {
          held.add(", {model.cutoffs.size.with_noun("cut-off", "cut-offs")}")
        }

        sent = model.sent.size.with_noun("order", "orders")
        expect tab.is_visible("This forgets {held} and {sent} to go.")
        tab.click("Clear")
        model = Model { morning: model.morning, now: model.now }
      }
      :reload => tab.reload()
    }

    expect_to_match(tab, model)
  }
}

// A page is too slow for hundreds of generated runs, so there are a few long ones from fixed seeds.
fn random_steps(seed: Int) -> List<Step> {
  var rng = random.new(seed), steps: List<Step> = [:choose(:wednesday)]
  for _ in 0..30 {
    (van, time) = (Van.all[rng.below(Van.all.size)], Time.all[rng.below(Time.all.size)])
    steps.push(match rng.below(16) {
      0 => :clear
      1..=2 => :choose(Weekday.all[rng.below(Weekday.all.size)])
      3..=4 => :scrub(time)
      5..=7 => :press_hold(van)
      8..=9 => :cut_off(van, time)
      10..=11 => :overrule(van, time)
      else => :press_go(van, time)
    })
  }

  // Whatever has been decided by now has to come back.
  steps + [:reload, :choose(:wednesday), :scrub(:much_later), :choose(:friday), :scrub(:much_later)]
}

test "the page agrees with a plain model of its clocks and holds" {
  set_time_limit(120s)
  follow(random_steps(each(0..4)))
}

test "sending, taking back and clearing only touch the morning that's showing" {
  follow([
    :choose(:wednesday), :press_hold(:trade_park), :press_hold(:glasshouses),
    :choose(:friday), :press_hold(:trade_park), :press_hold(:glasshouses),
    :press_go(:glasshouses, :later), :press_hold(:trade_park), :clear,
    :choose(:wednesday), :scrub(:later),
  ])
}

test "an order to go is hidden by a rewind, and gives way to an earlier one" {
  follow([
    :choose(:wednesday), :press_hold(:glasshouses), :press_go(:glasshouses, :later),
    :scrub(:one_has_left), :press_go(:glasshouses, :both_have_left), :scrub(:much_later),
  ])
}

test "with no yes, a cut-off and an order to go don't erase each other, whichever is given first" {
  set_time_limit(120s)
  follow([
    :choose(:friday), :press_hold(:glasshouses), :scrub(:both_have_left),
    :cut_off(:glasshouses, :later), :press_go(:glasshouses, :one_has_left), :scrub(:later),
    :press_hold(:trade_park), :press_go(:trade_park, :later), :scrub(:early),
    :cut_off(:trade_park, :much_later), :scrub(:much_later), :clear,
  ])
}

test "with no yes, changes to a cut-off outlast a rewind and an order to go" {
  set_time_limit(120s)
  follow([
    :choose(:friday), :cut_off(:trade_park, :later), :scrub(:both_have_left),
    :cut_off(:trade_park, :much_later), :scrub(:one_is_due), :cut_off(:trade_park, :both_have_left),
    :scrub(:later), :scrub(:one_has_left), :cut_off(:trade_park, :later),
    :press_go(:trade_park, :later), :scrub(:early), :cut_off(:trade_park, :later),
    :scrub(:much_later), :press_hold(:trade_park),
  ])
}

test "a yes forgets every kind of order that's ahead, and no other route's" {
  set_time_limit(120s)
  follow([
    :choose(:friday), :press_hold(:glasshouses), :cut_off(:trade_park, :later),
    :scrub(:both_have_left), :cut_off(:trade_park, :much_later), :press_go(:trade_park, :later),
    :press_go(:glasshouses, :later), :scrub(:one_is_due), :overrule(:trade_park, :later),
    :scrub(:much_later), :scrub(:early), :overrule(:trade_park, :much_later), :scrub(:later),
  ])
}
