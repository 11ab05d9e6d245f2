// Giving a van a time when another tab has got there first.
import test_tabs
import ../driving { enter_cutoff, open_morning, opening_hold, refusal, row, said, save_hold }
import ../rules/clock { at }

with test_tabs

test "a first cut-off isn't refused if another tab has just given the same one" {
  sent = each(none, some(at(8, 45)))
  tab = open_morning("Tuesday")
  tab.click("Trays for Guildhall")
  save_hold(tab, "Tuesday", 2, opening_hold(sent: sent, cutoff: at(9, 9)), is_heard: false)
  enter_cutoff(tab, "09:09")
  expect refusal(tab) == "" and row(tab, 2, ".cutoff") == ["09:09"]
  expect tab.is_visible("A cut-off of 09:09 forgets your order to go at 08:45.")
    == (sent is not none)
}

test "a cut-off for all counts a van that another tab has just given the same one, and no other" {
  (time, counts) = each((at(9, 9), "set 1, skipped 0"), (at(9, 10), "set 0, skipped 1"))
  tab = open_morning("Tuesday")
  tab.click("Hold Guildhall")
  tab.click("Hold several")
  tab.click("Cut-off for all held vans")
  save_hold(tab, "Tuesday", 2, opening_hold(cutoff: time), is_heard: false)
  enter_cutoff(tab, "09:09")
  expect tab.is_visible("Cut-off of 09:09: {counts}.")
}

test "ten more minutes shows what another tab did to the cut-off, in place of a refusal" {
  (hold, shown) = each((none, ""), (some(opening_hold(cutoff: at(12, 0))), "12:00"))
  tab = open_morning("Tuesday")
  tab.click("Trays for Guildhall")
  enter_cutoff(tab, "08:50")
  save_hold(tab, "Tuesday", 2, hold, is_heard: false)
  tab.click("Ten more minutes")
  expect refusal(tab) == "" and row(tab, 2, ".cutoff").join("") == shown
}

test "a yes isn't said to have come too late if another tab has given the same time" {
  tab = open_morning("Tuesday")
  save_hold(tab, "Tuesday", 2, opening_hold(sent: at(8, 45)))
  other = open_morning("Tuesday")
  for each_tab in [tab, other] {
    each_tab.click("Trays for Guildhall")
    each_tab.click("Cut-off at 09:09")
  }

  for each_tab in [other, tab] {
    each_tab.click("Replace")
    expect said(each_tab) == "Its cut-off is 09:09, given at 08:10."
  }
}
