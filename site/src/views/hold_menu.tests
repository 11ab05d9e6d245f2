import test_tabs { BrowserTab, css, open_tab }
import ../driving { other_prices, row, scrub_to, set_prices }
import ../rules/worth { Prices }

with test_tabs

fn pick(tab: BrowserTab, item: Str) {
  tab.click("Hold several")
  tab.click(css("[role=menuitem]", showing: item))
}

fn held(tab: BrowserTab) -> Int { tab.count(css(".hold[aria-pressed=true]")) }

test "a district's short routes are held together, and then cleared" {
  tab = open_tab("/")
  pick(tab, "Short in Harbor (5)")
  expect held(tab) == 5 and tab.attribute("Hold Quayside", "aria-pressed") == "true"
  pick(tab, "Every route that's short (25)")
  expect held(tab) == 30
  tab.click("Clear holds")
  expect held(tab) == 0 and tab.is_disabled("Clear holds")
}

test "those that should pay are just the ones whose rows show a gain" {
  tab = open_tab("/")
  pick(tab, "Those that should pay")
  paying = held(tab)
  expect paying > 0 and tab.count(css(".worth.gain")) == paying
  pick(tab, "Every route that's short")
  expect tab.count(css(".worth.gain")) == paying and paying < 30
}

test "those that should pay are picked at the user's prices" {
  tab = open_tab("/")
  set_prices(tab, other_prices)
  pick(tab, "Those that should pay")
  paying = held(tab)
  expect row(tab, 2, ".worth") == ["+$66"] and tab.count(css(".worth.gain")) == paying
  pick(tab, "Every route that's short")
  expect tab.count(css(".worth.gain")) == paying and paying < 30

  tab.click("Clear holds")
  set_prices(tab, Prices { piece_cents: 0 })
  tab.click("Hold several")
  expect tab.is_disabled("Those that should pay (0)")
}

// Trade Park's mail should just make its van, until the truck won't start at 08:30.
test "a route isn't offered for holding until the news makes it short" {
  tab = open_tab("/")
  tab.click("Wednesday: Nearly there")
  tab.click("Hold 17 short routes")
  expect held(tab) == 17 and tab.attribute("Hold Trade Park", "aria-pressed") == "false"
  scrub_to(tab, 8, 30)
  pick(tab, "Every route that's short (1)")
  expect held(tab) == 18 and tab.attribute("Hold Trade Park", "aria-pressed") == "true"
}

test "those that should pay are picked by the news so far, and can turn out to lose" {
  tab = open_tab("/")
  tab.click("Wednesday: Nearly there")
  pick(tab, "Those that should pay (17)")
  expect tab.count(css(".worth.gain")) == 17
  tab.click("Skip to the end")
  expect tab.count(css(".worth.loss")) > 0
}

// At 08:49, only Infirmary's and Station Flats' vans are still in the yard.
test "vans that have left aren't held" {
  tab = open_tab("/")
  scrub_to(tab, 8, 49)
  pick(tab, "Every route that's short (2)")
  expect held(tab) == 2
}

test "every waiting van can be sent at once" {
  tab = open_tab("/")
  pick(tab, "Short in Old Town")
  scrub_to(tab, 9, 0)
  pick(tab, "Send the waiting vans now (6)")
  expect row(tab, 2, ".held-back") == ["15:28"] and tab.count(css(".send")) == 0
}

test "holding a route again after a rewind keeps its order to go" {
  tab = open_tab("/")
  tab.click("Hold Guildhall")
  scrub_to(tab, 9, 0)
  tab.click("Go now: Guildhall")
  scrub_to(tab, 8, 0)
  pick(tab, "Short in Old Town")
  scrub_to(tab, 9, 0)
  expect row(tab, 2, ".held-back") == ["15:28"]
}
