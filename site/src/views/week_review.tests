import test_tabs { css, open_tab, wait }
import ../driving {
  give_cutoff, number, open_morning, other_prices, pick_morning, row, scrub_to, set_prices,
  time_shown,
}
import ../rules/clock { at, day_ends, last_call }
import ../rules/days { Day }
import ../rules/holds { Hold }
import ../rules/mornings { week }
import ../rules/worth { Prices }

with test_tabs

test "each row's verdict and total follow from its mornings" {
  tab = open_tab("/")
  prices = each(Prices { piece_cents: 15, overtime_dollars: 45, missed_dollars: 40 }, other_prices)
  set_prices(tab, prices)
  tab.click("Verdicts")
  cells = tab.texts(css(".week-table tr:has(.verdict) td"))
  expect cells.size == 36 * 13
  for line in cells.chunks(13) {
    mornings = line[3..9].filter(text => text != "–")
    gains = mornings.count(text => text.starts_with("+"))
    verdict = if gains == 0 {
      "Always go"
    } else if gains < mornings.size {
      "It depends"
    } else {
      "Worth holding"
    }

    expect line[1] == verdict
    expect tab.has_text(css(".group", showing: verdict), line[0][3..])
    expect (mornings.sum(number) - number(line[12])).abs() <= 3
    cents = number(line[9]) * prices.piece_cents
      - minutes(line[10]) * prices.overtime_dollars * 100 / 60
      - number(line[11]) * prices.missed_dollars * 100
    expect (cents - number(line[12]) * 100).abs() <= 50
  }
}

fn minutes(text: Str) -> Int { number(text) / 100 * 60 + number(text) % 100 }

test "a figure's tip says what it's made of" {
  tab = open_tab("/")
  tab.click("Verdicts")
  expect tab.attribute("−$23: watch Guildhall on Monday", "data-tip")
    == "+503 pieces, 25 min of overtime, 2 collections missed"
}

test "picking a figure opens its morning with that hold, even over an earlier try" {
  tab = open_tab("/")
  tab.click("Hold Guildhall")
  scrub_to(tab, at(9, 20))
  tab.click("Go now: Guildhall")
  pick_morning(tab, "Friday")
  tab.click("Verdicts")
  tab.click("−$23: watch Guildhall on Monday")
  tab.click("Replace")
  expect time_shown(tab) == "08:10" and row(tab, 2, ".worth") == ["−$23"]
  expect tab.is_focused("Hold Guildhall")
}

test "picking a figure adds its hold to the others, with no question if nothing is lost" {
  tab = open_tab("/")
  tab.click("Hold Quayside")
  tab.click("Verdicts")
  tab.click("−$23: watch Guildhall on Monday")
  expect tab.is_visible("2 routes held") and tab.is_focused("Hold Guildhall")
}

test "picking a figure leaves that van's order to go alone unless the user agrees" {
  tab = open_tab("/")
  tab.click("Hold Guildhall")
  scrub_to(tab, at(9, 20))
  tab.click("Go now: Guildhall")
  tab.click("Verdicts")
  tab.click("−$23: watch Guildhall on Monday")
  tab.press("escape")
  tab.click("Replay")
  scrub_to(tab, at(9, 20))
  expect row(tab, 2, ".worth") == ["−$56"]
}

test "picking a figure asks about a cut-off and an order to go, on whichever morning they are" {
  tab = open_tab("/")
  give_cutoff(tab, "Guildhall", "09:24")
  scrub_to(tab, at(9, 20))
  tab.click("Go now: Guildhall")
  pick_morning(tab, "Friday")
  tab.click("Verdicts")
  tab.click("−$23: watch Guildhall on Monday")
  expect tab.has_text(
    css("dialog"),
    "You sent Guildhall at 09:20. You gave Guildhall a cut-off of 09:24.",
  )
  tab.click("Replace")
  expect row(tab, 2, ".cutoff, .worth") == ["−$23"]
}

// 503 pieces at 20¢, less 25 minutes at $60 an hour and two collections at $5, is $65.60.
test "prices change the verdicts and the replay" {
  tab = open_tab("/")
  tab.click("Hold Guildhall")
  tab.click("Verdicts")
  tab.type("A piece delivered today", "0")
  expect tab.texts(css(".group h3"))
    == ["Worth holding: 0 routes", "It depends: 0 routes", "Always go: 36 routes"]
  tab.type("A piece delivered today", "20")
  tab.type("An hour of overtime", "60")
  tab.type("A missed collection", "5")
  tab.click("Replay")
  expect row(tab, 2, ".worth") == ["+$66"]
  expect tab.is_visible("At 20¢ a piece, $60 an hour and $5 a collection")
}

test "the replay doesn't run on while it's out of sight" {
  tab = open_tab("/")
  tab.click("Play")
  tab.click("Verdicts")
  wait(2s)
  tab.click("Replay")
  expect time_shown(tab) == "08:10"
}

test "each verdict's total is that of its rows, give or take their rounding" {
  tab = open_tab("/")
  set_prices(tab, each(Prices {}, other_prices))
  tab.click("Verdicts")
  for verdict in Verdict.all {
    rows = tab.texts(css("tr:has(.is-{verdict.name}) td:last-child")).map(number)
    total = number(tab.texts(css(".is-{verdict.name} .meaning b"))[0])
    expect 2 * (total - rows.sum()).abs() <= rows.size + 1
  }
}

test "a route that gained by a short wait isn't said never to have gained by waiting" {
  tab = open_morning("Friday")
  tab.click("Hold Trade Park")
  scrub_to(tab, at(9, 0))
  tab.click("Go now: Trade Park")
  tab.click("Skip to the end")
  expect row(tab, 22, ".worth") == ["+$32"]
  tab.click("Verdicts")
  expect tab.texts(css(".is-always_go .meaning"))
    == ["The full wait never paid: −$1,116 over the week."]
  expect tab.has_text(css(".exceptions"), "Trade Park")
}

// Tries sending the van at every minute that the user could.
fn can_gain(route: Route, day: Day, prices: Prices) -> Bool {
  real = day.run(route.number)
  for sent in route.leaves..=last_call {
    tried = holds.held_run(real, Hold { decided: route.leaves - 1, sent }, day.setbacks)
    if prices.net(tried.score(day_ends).minus(real.score(day_ends))) > 0 { return true }
    if tried.trip.departs < sent { break }
  }

  false
}

test "of the routes that should always go, just those that any wait can pay for are pointed out" {
  set_time_limit(120s)
  prices = each(Prices {}, Prices { piece_cents: 5 }, Prices { missed_dollars: 150 })
  tab = open_tab("/")
  set_prices(tab, prices)
  tab.click("Verdicts")
  always_go = tab.texts(css(".is-always_go .muted")).join("")
  exceptions = tab.texts(css(".exceptions")).join("")
  recorded = week.map(morning => days.record(morning))
  for route in town.routes {
    gains = always_go.contains(route.name) and recorded.any(day => can_gain(route, day, prices))
    expect (route.name, exceptions.contains(route.name)) == (route.name, gains)
  }
}

test "each route has a standing cut-off beside its verdict, at the user's prices" {
  tab = open_tab("/")
  tab.click("Verdicts")
  cells = tab.texts(css(".route-name, .verdict, .standing"))
  for (name, verdict, standing) in [
    ("Trade Park", "Always go", "09:03 for +$61"),
    ("College", "It depends", "09:54 for +$461"),
    ("Wharf Lofts", "Worth holding", "09:54 for +$558"),
    ("World's End", "Always go", "On time"),
  ] {
    line = cells.chunks(3).first_where(found => found[0].ends_with(name)) else panic("it's listed")
    expect line[1..] == [verdict, standing]
  }

  tab.type("A piece delivered today", "0")
  expect tab.count(css(".standing", text: "On time")) == 36
}

test "a laptop shows every column of the week, even with the largest sums" {
  tab = open_tab("/")
  tab.click("Verdicts")
  tab.type("A piece delivered today", "60")
  tab.resize(1366, 768)
  expect not tab.overflows_horizontally(css(".week-table, .week-table :is(th, td), .standing"))
}
