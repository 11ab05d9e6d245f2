// The times at which a van could leave, as its dialog lists them.
import test_tabs { BrowserTab, css }
import ../driving { open_morning, row, said, scrub_to, set_prices, time_shown, worth_by_night }
import ../rules/clock { at }
import ../rules/worth { Prices }

with test_tabs

fn choices_for(tab: BrowserTab, route: Str, part: Str = "tr") -> List<Text> {
  tab.click("Trays for {route}")
  shown = tab.texts(css(".choices tbody {part}"))
  tab.press("escape")
  shown
}

const ends = "td:is(:first-child, :last-child)"

test "a van's choices are listed at the user's prices, and the best is marked" {
  tab = open_morning("Friday")
  expect choices_for(tab, "Trade Park") == [
    "08:46 15:01 0 0 0 $0.00",
    "08:49 15:08 +80 0 0 +$12.00",
    "09:00 15:26 +216 0 0 +$32.40",
    "09:24 Best 15:55 +329 0 0 +$49.35",
    "09:29 16:06 +453 +6 min +2 −$16.55",
  ]
  set_prices(tab, Prices { missed_dollars: 0 })
  expect choices_for(tab, "Trade Park", part: "tr:has(.best) {ends}") == ["09:29 Best", "+$63.45"]
  set_prices(tab, Prices { piece_cents: 0 })
  expect choices_for(tab, "Trade Park", part: ends)[..8]
    == ["08:46 Best", "$0.00", "08:49", "$0.00", "09:00", "$0.00", "09:24", "$0.00"]
}

test "a waiting van's choices begin at the clock, and picking one gives that cut-off" {
  tab = open_morning("Tuesday")
  tab.click("Hold Guildhall")
  scrub_to(tab, at(9, 10))
  expect choices_for(tab, "Guildhall", part: ends)
    == ["09:10 Best", "+$72.75", "09:29", "+$16.90", "09:48", "+$23.65", "09:50", "+$39.10"]
  tab.click("Trays for Guildhall")
  expect tab.texts(css(".pick")) == ["09:29", "09:48", "09:50"]
  tab.press_in("Cut-off at 09:29", "enter")
  expect tab.is_focused("Cut-off at 09:29")
  tab.click("Cut-off at 09:48")
  expect said(tab) == "Its cut-off is 09:48, given at 09:10."
  tab.click("Cut-off at 09:29")
  tab.press("escape")
  expect row(tab, 2, ".cutoff, .held-back, .worth") == ["09:29", "15:56", "+$17"]
}

test "a van has choices until the minute that it leaves, and the focus outlasts them" {
  tab = open_morning("Tuesday")
  scrub_to(tab, at(8, 41))
  tab.click("Trays for Guildhall")
  tab.press_in("Cut-off at 09:29", ".")
  expect time_shown(tab) == "08:42" and tab.count(css(".choices")) == 0
  expect tab.is_focused(css(".leaving"))
}

test "the choices use only the news so far" {
  tab = open_morning("Wednesday")
  tab.click("Hold College")
  scrub_to(tab, at(9, 10))
  expect choices_for(tab, "College", part: "td:last-child").last() == "+$41.10"
  scrub_to(tab, at(9, 45))
  expect choices_for(tab, "College", part: "td:last-child").last() == worth_by_night(tab)
  expect worth_by_night(tab).starts_with("−")
}

test "on a phone, the widest choices fit without scrolling" {
  tab = open_morning("Wednesday")
  tab.click("Hold World's End")
  scrub_to(tab, at(9, 50))
  tab.click("Trays for World's End")
  for width in [320, 390, 420] {
    tab.resize(width, 700)
    expect not tab.overflows_horizontally(css(".route-dialog, .choices, .choices td, .cutoff-form"))
  }
}
