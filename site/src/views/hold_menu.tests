import test_tabs { BrowserTab, css, open_tab }
import ../driving { other_prices, row, scrub_to, set_prices }
import ../rules/worth { Prices }

with test_tabs

fn pick(tab: BrowserTab, item: Str) {
  tab.click("Hold several")
  tab.click(css("[role=menuitem]", showing: item))
}

fn held(tab: BrowserTab) -> Int { tab.count(css(".hold[aria-pressed=true]")) }

test "a district's short routes are held together, and then cleared" {
  tab = open_tab("/")
  pick(tab, "Short in Harbor (5)")
  expect held(tab) == 5 and tab.attribute("Hold Quayside", "aria-pressed") == "true"
  pick(tab, "Every route that's short (25)")
  expect held(tab) == 30
  tab.click("Clear holds")
  tab.click("Clear")
  expect held(tab) == 0 and tab.is_disabled("Clear holds")
}

test "those that should pay are just the ones whose rows show a gain" {
  tab = open_tab("/")
  pick(tab, "Those that should pay")
  paying = held(tab)
  expect paying > 0 and tab.count(css(".worth.gain")) == paying
  pick(tab, "Every route that's short")
  expect tab.count(css(".worth.gain")) == paying and paying < 30
}

test "those that should pay are picked at the user's prices" {
  tab = open_tab("/")
  set_prices(tab, other_prices)
  pick(tab, "Those that should pay")
  paying = held(tab)
  expect row(tab, 2, ".worth") == ["+$66"] and tab.count(css(".worth.gain")) == paying
  pick(tab, "Every route that's short")
  expect tab.count(css(".worth.gain")) == paying and paying < 30

  tab.click("Clear holds")
  tab.click("Clear")
  set_prices(tab, Prices { piece_cents: 0 })
  tab.click("Hold several")
  expect tab.is_disabled("Those that should pay (0)")
}

// Trade Park's mail should just make its van, until the truck won't start at 08:30.
test "a route isn't offered for holding until the news makes it short" {
  tab = open_tab("/")
  tab.click("Wednesday: Nearly there")
  tab.click("Hold 17 short routes")
  expect held(tab) == 17 and tab.attribute("Hold Trade Park", "aria-pressed") == "false"
  scrub_to(tab, 8, 30)
  pick(tab, "Every route that's short (1)")
  expect held(tab) == 18 and tab.attribute("Hold Trade Park", "aria-pressed") == "true"
}

test "those that should pay are picked by the news so far, and can turn out to lose" {
  tab = open_tab("/")
  tab.click("Wednesday: Nearly there")
  pick(tab, "Those that should pay (17)")
  expect tab.count(css(".worth.gain")) == 17
  tab.click("Skip to the end")
  expect tab.count(css(".worth.loss")) > 0
}

// At 08:49, only Infirmary's and Station Flats' vans are still in the yard.
test "vans that have left aren't held" {
  tab = open_tab("/")
  scrub_to(tab, 8, 49)
  pick(tab, "Every route that's short (2)")
  expect held(tab) == 2
}

test "every waiting van can be sent at once" {
  tab = open_tab("/")
  pick(tab, "Short in Old Town")
  scrub_to(tab, 9, 0)
  pick(tab, "Send the waiting vans now (6)")
  expect row(tab, 2, ".held-back") == ["15:28"] and tab.count(css(".send")) == 0
}

test "holding a route again after a rewind keeps its order to go" {
  tab = open_tab("/")
  tab.click("Hold Guildhall")
  scrub_to(tab, 9, 0)
  tab.click("Go now: Guildhall")
  scrub_to(tab, 8, 0)
  pick(tab, "Short in Old Town")
  scrub_to(tab, 9, 0)
  expect row(tab, 2, ".held-back") == ["15:28"]
}

test "Clear holds asks first, and counts decisions that lie ahead of the clock" {
  tab = open_tab("/")
  tab.click("Tuesday: Sorter jam")
  tab.click("Hold Guildhall")
  tab.click("Monday: Flat tire")
  tab.click("Hold 30 short routes")
  scrub_to(tab, 9, 0)
  tab.click("Go now: Guildhall")
  saved = tab.stored(:local, "holds")
  expect tab.texts(css(".net dd"))[1] == "+$449.20"

  tab.click("Clear holds")
  expect tab.is_visible("This forgets 30 holds and 1 order to go.")
  if each(true, false) { tab.press("escape") } else { tab.click("Keep mine") }
  expect tab.texts(css(".net dd"))[1] == "+$449.20" and tab.stored(:local, "holds") == saved

  scrub_to(tab, 8, 0)
  tab.click("Clear holds")
  expect tab.is_visible("Clear Monday's holds?")
  expect tab.is_visible("This forgets 30 holds and 1 order to go.")
  tab.click("Clear")
  expect held(tab) == 0
  tab.reload()
  expect held(tab) == 0
  tab.click("Tuesday: Sorter jam")
  expect held(tab) == 1
  tab.click("Clear holds")
  expect tab.is_visible("This forgets 1 hold and 0 orders to go.")
}

test "a yes doesn't forget what another tab decided while the question was open" {
  (one, other) = (open_tab("/"), open_tab("/"))
  one.click("Hold Guildhall")
  one.click("Hold Quayside")
  one.click("Clear holds")
  other.click("Hold College")
  scrub_to(other, 9, 0)
  other.click("Go now: Guildhall")
  expect one.is_visible("This forgets 2 holds and 0 orders to go.")
  one.click("Clear")
  expect held(one) == 2 and one.attribute("Hold Quayside", "aria-pressed") == "false"
  expect row(other, 2, ".held-back") == ["15:28"]
}
