// Giving a van a time when another tab has got there first.
import test_tabs { css, open_tab }
import ../driving {
  enter_cutoff, open_morning, open_with_cutoff, opening_hold, question, refusal, row, said,
  save_hold, scrub_dialog_to, sent_and_rewound,
}
import ../rules/clock { at }
import ../rules/holds { Hold }

with test_tabs

test "a cut-off that this tab hadn't yet heard of isn't replaced" {
  tab = open_tab("/")
  tab.click("Trays for Guildhall")
  save_hold(tab, "Monday", 2, opening_hold(cutoff: at(9, 20)), is_heard: false)
  enter_cutoff(tab, "09:00")
  expect refusal(tab).contains("already has a cut-off of 09:20")
}

test "a first cut-off isn't refused if another tab has just given the same one" {
  sent = each(none, some(at(8, 45)))
  tab = open_morning("Tuesday")
  tab.click("Trays for Guildhall")
  save_hold(tab, "Tuesday", 2, opening_hold(sent: sent, cutoff: at(9, 9)), is_heard: false)
  enter_cutoff(tab, "09:09")
  expect refusal(tab) == "" and row(tab, 2, ".cutoff") == ["09:09"]
  expect tab.is_visible("A cut-off of 09:09 forgets your order to go at 08:45.")
    == (sent is not none)
}

test "a cut-off for all counts a van that another tab has just given the same one, and no other" {
  (time, counts) = each((at(9, 9), "set 1, skipped 0"), (at(9, 10), "set 0, skipped 1"))
  tab = open_morning("Tuesday")
  tab.click("Hold Guildhall")
  tab.click("Hold several")
  tab.click("Cut-off for all held vans")
  save_hold(tab, "Tuesday", 2, opening_hold(cutoff: time), is_heard: false)
  enter_cutoff(tab, "09:09")
  expect tab.is_visible("Cut-off of 09:09: {counts}.")
}

test "a change doesn't bring back a hold that this tab hadn't heard was taken back" {
  tab = open_with_cutoff("Tuesday", "Guildhall", "09:50", at(8, 20))
  save_hold(tab, "Tuesday", 2, none, is_heard: false)
  enter_cutoff(tab, "09:09")
  expect refusal(tab) == "This van has no cut-off to change."
  expect row(tab, 2, ".cutoff, .held-back").is_empty()
}

test "ten more minutes adds to a change that this tab hadn't yet heard of" {
  tab = open_with_cutoff("Tuesday", "Guildhall", "08:50", at(8, 10))
  save_hold(tab, "Tuesday", 2, opening_hold(cutoff: at(9, 20)), is_heard: false)
  tab.click("Ten more minutes")
  expect said(tab) == "Its cut-off is 09:30, given at 08:10."
}

test "ten more minutes shows what another tab did to the cut-off, in place of a refusal" {
  (hold, shown) = each((none, ""), (some(opening_hold(cutoff: at(12, 0))), "12:00"))
  tab = open_morning("Tuesday")
  tab.click("Trays for Guildhall")
  enter_cutoff(tab, "08:50")
  save_hold(tab, "Tuesday", 2, hold, is_heard: false)
  tab.click("Ten more minutes")
  expect refusal(tab) == "" and row(tab, 2, ".cutoff").join("") == shown
}

test "ten more minutes says why if it leaves the row at noon, whatever another tab had saved" {
  tab = open_with_cutoff("Tuesday", "Guildhall", "12:00", at(8, 10))
  save_hold(tab, "Tuesday", 2, opening_hold(cutoff: at(11, 55)), is_heard: false)
  tab.click("Ten more minutes")
  expect said(tab) == "Its cut-off is 12:00, given at 08:10. A cut-off can't be later than 12:00."
}

test "an order ahead that this tab hadn't yet heard of is asked about" {
  set_time_limit(120s)
  (cutoff, press) = each(
    (none, "Cut-off at 09:09"),
    (some(at(8, 59)), "Cut-off at 09:09"),
    (some(at(8, 59)), "Ten more minutes"),
  )
  tab = open_morning("Tuesday")
  tab.click("Trays for Guildhall")
  if cutoff is not none { enter_cutoff(tab, "08:50") }
  save_hold(tab, "Tuesday", 2, opening_hold(sent: at(8, 45), cutoff: cutoff), is_heard: false)
  tab.click(press)
  expect question(tab) == "A cut-off of 09:09 forgets your order to go at 08:45."
}

test "a yes changes nothing if another tab has changed that hold, whether or not this one heard" {
  set_time_limit(120s)
  (changed, is_heard) = each<(Hold?, Bool)>(
    (some(opening_hold(sent: at(8, 44))), true),
    (some(opening_hold(sent: at(8, 44))), false),
    (none, true),
  )
  tab = sent_and_rewound()
  tab.click("Trays for Guildhall")
  tab.click("Cut-off at 09:09")
  save_hold(tab, "Tuesday", 2, changed, is_heard: is_heard)
  tab.click("Replace")
  expect said(tab).starts_with("Pick a time")
  expect said(tab).ends_with("Another tab has changed this hold, so your time wasn't given.")
  expect tab.count(css("dialog")) == 1
  scrub_dialog_to(tab, at(9, 0))
  expect said(tab).contains(if changed is none { "left at 08:42" } else { "left at 08:44" })
}

test "a yes still counts if another tab has only changed another route" {
  set_time_limit(120s)
  (tab, other) = (sent_and_rewound(), open_morning("Tuesday"))
  tab.click("Trays for Guildhall")
  tab.click("Cut-off at 09:09")
  other.click("Hold College")
  tab.click("Replace")
  expect row(other, 2, ".cutoff") == ["09:09"] and other.is_visible("2 routes held")
}

test "a yes isn't said to have come too late if another tab has given the same time" {
  tab = open_morning("Tuesday")
  save_hold(tab, "Tuesday", 2, opening_hold(sent: at(8, 45)))
  other = open_morning("Tuesday")
  for each_tab in [tab, other] {
    each_tab.click("Trays for Guildhall")
    each_tab.click("Cut-off at 09:09")
  }

  for each_tab in [other, tab] {
    each_tab.click("Replace")
    expect said(each_tab) == "Its cut-off is 09:09, given at 08:10."
  }
}

test "a yes doesn't forget a cut-off that another tab changed while the question was open" {
  other = open_with_cutoff("Tuesday", "Guildhall", "09:50", at(8, 20))
  tab = open_morning("Tuesday")
  tab.click("Clear holds")
  enter_cutoff(other, "09:09")
  tab.click("Clear")
  expect row(other, 2, ".cutoff") == ["09:09"]
}
