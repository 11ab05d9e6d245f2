import test_tabs { BrowserTab, css, open_tab }
import ../driving {
  enter_cutoff, give_cutoff, open_morning, other_prices, pick_morning, refusal, row, scrub_to,
  set_prices, time_shown, worth_by_night,
}
import ../rules/clock { at }
import ../rules/worth { Prices }

with test_tabs

fn pick(tab: BrowserTab, item: Str) {
  tab.click("Hold several")
  tab.click(css("[role=menuitem]", showing: item))
}

fn held(tab: BrowserTab) -> Int { tab.count(css(".hold[aria-pressed=true]")) }

test "a district's short routes are held together, and then cleared" {
  tab = open_tab("/")
  pick(tab, "Short in Harbor (5)")
  expect held(tab) == 5 and tab.attribute("Hold Quayside", "aria-pressed") == "true"
  pick(tab, "Every route that's short (25)")
  expect held(tab) == 30
  tab.click("Clear holds")
  tab.click("Clear")
  expect held(tab) == 0 and tab.is_disabled("Clear holds")
}

test "those that should pay are just the ones whose rows show a gain" {
  tab = open_tab("/")
  pick(tab, "Those that should pay")
  paying = held(tab)
  expect paying > 0 and tab.count(css(".worth.gain")) == paying
  pick(tab, "Every route that's short")
  expect tab.count(css(".worth.gain")) == paying and paying < 30
}

test "those that should pay are picked at the user's prices" {
  tab = open_tab("/")
  set_prices(tab, other_prices)
  pick(tab, "Those that should pay")
  paying = held(tab)
  expect row(tab, 2, ".worth") == ["+$66"] and tab.count(css(".worth.gain")) == paying
  pick(tab, "Every route that's short")
  expect tab.count(css(".worth.gain")) == paying and paying < 30

  tab.click("Clear holds")
  tab.click("Clear")
  set_prices(tab, Prices { piece_cents: 0 })
  tab.click("Hold several")
  expect tab.is_disabled("Those that should pay (0)")
}

// Trade Park's mail should just make its van, until the truck won't start at 08:30.
test "a route isn't offered for holding until the news makes it short" {
  tab = open_morning("Wednesday")
  tab.click("Hold 17 short routes")
  expect held(tab) == 17 and tab.attribute("Hold Trade Park", "aria-pressed") == "false"
  scrub_to(tab, at(8, 30))
  pick(tab, "Every route that's short (1)")
  expect held(tab) == 18 and tab.attribute("Hold Trade Park", "aria-pressed") == "true"
}

test "those that should pay are picked by the news so far, and can turn out to lose" {
  tab = open_morning("Wednesday")
  pick(tab, "Those that should pay (17)")
  expect tab.count(css(".worth.gain")) == 17
  tab.click("Skip to the end")
  expect tab.count(css(".worth.loss")) > 0
}

// At 08:49, only Infirmary's and Station Flats' vans are still in the yard.
test "vans that have left aren't held" {
  tab = open_tab("/")
  scrub_to(tab, at(8, 49))
  pick(tab, "Every route that's short (2)")
  expect held(tab) == 2
}

test "every waiting van can be sent at once" {
  tab = open_tab("/")
  pick(tab, "Short in Old Town")
  scrub_to(tab, at(9, 0))
  pick(tab, "Send the waiting vans now (6)")
  expect row(tab, 2, ".held-back") == ["15:28"] and tab.count(css(".send")) == 0
}

test "holding a route again after a rewind keeps its order to go" {
  tab = open_tab("/")
  tab.click("Hold Guildhall")
  scrub_to(tab, at(9, 0))
  tab.click("Go now: Guildhall")
  scrub_to(tab, at(8, 0))
  pick(tab, "Short in Old Town")
  scrub_to(tab, at(9, 0))
  expect row(tab, 2, ".held-back") == ["15:28"]
}

test "the menu offers a rewind once the clock is past the decision, and that keeps every order" {
  rewind = "Rewind to 08:10, before any van left"
  tab = open_tab("/")
  tab.click("Hold Guildhall")
  tab.click("Hold several")
  expect tab.count(css("[role=menuitem]"), showing: "Rewind") == 0
  tab.press("escape")
  scrub_to(tab, at(9, 0))
  tab.click("Go now: Guildhall")
  pick(tab, rewind)
  expect time_shown(tab) == "08:10" and row(tab, 2, ".held-back, .worth") == ["16:25", "−$23"]
  scrub_to(tab, at(9, 0))
  expect row(tab, 2, ".held-back, .worth") == ["15:28", "$0"]
}

test "Clear holds asks first, and counts decisions that lie ahead of the clock" {
  tab = open_morning("Tuesday")
  tab.click("Hold Guildhall")
  pick_morning(tab, "Monday")
  tab.click("Hold 30 short routes")
  scrub_to(tab, at(9, 0))
  tab.click("Go now: Guildhall")
  saved = tab.stored(:local, "holds")
  expect tab.texts(css(".net dd"))[1] == "+$449.20"

  tab.click("Clear holds")
  expect tab.is_visible("This forgets 30 holds and 1 order to go.")
  if each(true, false) { tab.press("escape") } else { tab.click("Keep mine") }
  expect tab.texts(css(".net dd"))[1] == "+$449.20" and tab.stored(:local, "holds") == saved

  scrub_to(tab, at(8, 0))
  tab.click("Clear holds")
  expect tab.is_visible("Clear Monday's holds?")
  expect tab.is_visible("This forgets 30 holds and 1 order to go.")
  tab.click("Clear")
  expect held(tab) == 0
  tab.reload()
  expect held(tab) == 0
  pick_morning(tab, "Tuesday")
  expect held(tab) == 1
  tab.click("Clear holds")
  expect tab.is_visible("This forgets 1 hold and 0 orders to go.")
}

test "a yes doesn't forget what another tab decided while the question was open" {
  (one, other) = (open_tab("/"), open_tab("/"))
  one.click("Hold Guildhall")
  one.click("Hold Quayside")
  one.click("Clear holds")
  other.click("Hold College")
  scrub_to(other, at(9, 0))
  other.click("Go now: Guildhall")
  expect one.is_visible("This forgets 2 holds and 0 orders to go.")
  one.click("Clear")
  expect held(one) == 2 and one.attribute("Hold Quayside", "aria-pressed") == "false"
  expect row(other, 2, ".held-back") == ["15:28"]
}

test "each route whose best is to wait is held until then, which limits the loss from later news" {
  (morning, count, promised, earned) =
    each(("Wednesday", 17, "+$711.15", "−$32.25"), ("Tuesday", 33, "+$2,483.45", "+$2,483.45"))
  tab = open_morning(morning)
  pick(tab, "Each until its best time ({count})")
  expect held(tab) == count and worth_by_night(tab) == promised
  tab.click("Skip to the end")
  expect tab.texts(css(".net dd")) == [earned, earned]
}

test "after a rewind, a best time brings a hold forward, but skips one that has a cut-off" {
  tab = open_morning("Tuesday")
  give_cutoff(tab, "Guildhall", "09:29")
  tab.click("Hold Market Cross")
  scrub_to(tab, at(8, 0))
  pick(tab, "Each until its best time (32)")
  expect row(tab, 1, ".cutoff") == ["09:38"] and tab.is_visible("32 routes held")
  scrub_to(tab, at(8, 10))
  expect row(tab, 2, ".cutoff") == ["09:29"]
  tab.click("Hold several")
  expect tab.is_disabled("Each until its best time (0)")
}

test "one cut-off is given to every held van that hasn't one, and is only forgotten after a yes" {
  set_time_limit(120s)
  tab = open_morning("Tuesday")
  tab.click("Hold 36 short routes")
  give_cutoff(tab, "Guildhall", "09:09")
  pick(tab, "Cut-off for all held vans")
  enter_cutoff(tab, "09:30")
  expect tab.is_visible("Cut-off of 09:30: set 35, skipped 1.") and tab.is_focused("Hold several")
  expect worth_by_night(tab) == "+$1,751.15"
  tab.reload()
  pick_morning(tab, "Tuesday")
  expect worth_by_night(tab) == "+$1,751.15"

  saved = tab.stored(:local, "holds")
  tab.click("Clear holds")
  expect tab.is_visible("This forgets 36 holds, 36 cut-offs and 0 orders to go.")
  tab.click("Keep mine")
  tab.click("Verdicts")
  for answer in ["Keep mine", "Replace"] {
    expect tab.stored(:local, "holds") == saved
    tab.click("+$39: watch Guildhall on Tuesday")
    expect tab.has_text(css("dialog"), "You gave Guildhall a cut-off of 09:09.")
    tab.click(answer)
  }

  expect row(tab, 2, ".cutoff, .worth") == ["+$39"]
  expect tab.count(css(".route .cutoff", text: "09:30")) == 35
}

test "a cut-off for all refuses a bad time, skips vans that have left, and holds no others" {
  tab = open_tab("/")
  tab.click("Hold several")
  expect tab.is_disabled("Cut-off for all held vans")
  tab.press("escape")
  for name in ["Guildhall", "Quayside", "College"] { tab.click("Hold {name}") }
  scrub_to(tab, at(8, 40))
  tab.click("Go now: Quayside")
  saved = tab.stored(:local, "holds")
  pick(tab, "Cut-off for all held vans")
  for (time, why) in [("08:40", "than the clock"), ("12:01", "than 12:00"), ("", "Give a time")] {
    enter_cutoff(tab, time)
    expect refusal(tab).contains(why) and tab.stored(:local, "holds") == saved
  }

  enter_cutoff(tab, "09:20")
  expect tab.is_visible("Cut-off of 09:20: set 2, skipped 1.")
  expect held(tab) == 3 and row(tab, 7, ".cutoff").is_empty()
}

test "canceling a cut-off for all gives none, and puts the focus back on the menu" {
  tab = open_morning("Tuesday")
  tab.click("Hold Guildhall")
  pick(tab, "Cut-off for all held vans")
  tab.type(css(".cutoff-form input"), "09:09")
  tab.click("Cancel")
  expect row(tab, 2, ".cutoff, .held-back") == ["16:33"] and tab.is_focused("Hold several")
}
