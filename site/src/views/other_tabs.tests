// Giving a van a time when another tab has got there first.
import test_tabs
import ../driving { enter_cutoff, open_morning, refusal, row, said }

with test_tabs

test "a first cut-off isn't refused if another tab has just given the same one" {
  is_sent_later = each(false, true)
  tab = open_morning("Tuesday")
  tab.click("Trays for Guildhall")
  sent = if is_sent_later { `,"sent":525` } else { "" }
  saved = `{"Tuesday":[[2,{"decided":490,"cutoff":{"given":490,"time":549}` + sent + `}]]}`
  tab.store(:local, "holds", saved, is_heard: false)
  enter_cutoff(tab, "09:09")
  expect refusal(tab) == "" and row(tab, 2, ".cutoff") == ["09:09"]
  expect tab.is_visible("A cut-off of 09:09 forgets your order to go at 08:45.") == is_sent_later
}

test "a cut-off for all counts a van that another tab has just given the same one, and no other" {
  (time, counts) = each((549, "set 1, skipped 0"), (550, "set 0, skipped 1"))
  tab = open_morning("Tuesday")
  tab.click("Hold Guildhall")
  tab.click("Hold several")
  tab.click("Cut-off for all held vans")
  saved = `{"Tuesday":[[2,{"decided":490,"cutoff":{"given":490,"time":` + "{time}" + `}}]]}`
  tab.store(:local, "holds", saved, is_heard: false)
  enter_cutoff(tab, "09:09")
  expect tab.is_visible("Cut-off of 09:09: {counts}.")
}

test "ten more minutes shows what another tab did to the cut-off, in place of a refusal" {
  (hold, shown) =
    each((`[]`, ""), (`[[2,{"decided":490,"cutoff":{"given":490,"time":720}}]]`, "12:00"))
  tab = open_morning("Tuesday")
  tab.click("Trays for Guildhall")
  enter_cutoff(tab, "08:50")
  tab.store(:local, "holds", `{"Tuesday":` + hold + `}`, is_heard: false)
  tab.click("Ten more minutes")
  expect refusal(tab) == "" and row(tab, 2, ".cutoff").join("") == shown
}

test "a yes isn't said to have come too late if another tab has given the same time" {
  tab = open_morning("Tuesday")
  tab.store(:local, "holds", `{"Tuesday":[[2,{"decided":490,"sent":525}]]}`)
  other = open_morning("Tuesday")
  for each_tab in [tab, other] {
    each_tab.click("Trays for Guildhall")
    each_tab.click("Cut-off at 09:09")
  }

  for each_tab in [other, tab] {
    each_tab.click("Replace")
    expect said(each_tab) == "Its cut-off is 09:09, given at 08:10."
  }
}
