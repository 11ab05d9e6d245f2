// What a van shows once it has left.
import test_tabs { BrowserTab }
import ../driving {
  enter_cutoff, give_cutoff, open_morning, open_with_cutoff, opening_hold, row, said, save_hold,
  scrub_to, worth_by_night,
}
import ../rules/clock { at }
import ../rules/holds { Hold }

with test_tabs

test "from the minute that the trial's van leaves, its dialog says when, and invites nothing" {
  (hold, leaves, has_left) = each<(Hold?, Int, Text)>(
    (none, at(8, 42), "The van left at 08:42."),
    (some(opening_hold()), at(9, 50), "The trial's van left at 09:50."),
    (some(opening_hold(sent: at(9, 0))), at(9, 0), "The trial's van left at 09:00."),
  )
  tab = open_morning("Tuesday")
  save_hold(tab, "Tuesday", 2, hold)
  scrub_to(tab, leaves - 1)
  tab.click("Trays for Guildhall")
  expect said(tab)
    == "Pick a time, or type one. A cut-off holds the van until then, or until its mail is all ready."
  for key in [".", "e"] {
    tab.press_in("Close", key)
    expect said(tab) == has_left
  }
}

// Gives a cut-off at 09:00, rewinds to press Go at 08:50, and opens the route's dialog at 09:06.
fn send_before_cutoff(tab: BrowserTab, route: Str, time: Str) {
  scrub_to(tab, at(9, 0))
  give_cutoff(tab, route, time)
  scrub_to(tab, at(8, 50))
  tab.click("Go now: {route}")
  scrub_to(tab, at(9, 6))
  tab.click("Trays for {route}")
}

test "a van that Go has sent shows the cut-off that it left under, and a later one stays saved" {
  set_time_limit(120s)
  tab = open_morning("Wednesday")
  give_cutoff(tab, "College", "09:01")
  send_before_cutoff(tab, "College", "09:36")
  expect row(tab, 20, ".cutoff") == ["09:01"]
  expect said(tab) == "The trial's van left at 08:50. Its cut-off is 09:01, given at 08:10."
  tab.press("escape")
  tab.click("Hold College")
  expect tab.is_visible("This also forgets your order to go at 08:50 and your cut-off of 09:36.")
}

test "a van that Go sent before it had a cut-off shows none, though the questions count it" {
  set_time_limit(120s)
  tab = open_morning("Tuesday")
  tab.click("Hold Guildhall")
  send_before_cutoff(tab, "Guildhall", "09:50")
  expect row(tab, 2, ".cutoff, .held-back") == ["14:44"] and worth_by_night(tab) == "$0.00"
  expect said(tab) == "The trial's van left at 08:50."
  tab.press("escape")
  tab.click("Clear holds")
  expect tab.is_visible("This forgets 1 hold, 1 cut-off and 1 order to go.")
}

test "a cut-off that's given in the same minute as Go still shows" {
  tab = open_with_cutoff("Wednesday", "College", "09:01", at(8, 50))
  enter_cutoff(tab, "09:36")
  tab.press("escape")
  tab.click("Go now: College")
  scrub_to(tab, at(9, 6))
  expect row(tab, 20, ".cutoff") == ["09:36"]
}
