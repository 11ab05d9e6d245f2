import test_tabs { css, open_tab }
import ../driving {
  enter_cutoff, give_cutoff, open_morning, row, scrub_to, time_shown, worth_by_night,
}

with test_tabs

test "a cut-off holds a route until then, or until its mail is ready, but never sends it early" {
  (time, leaves, back, worth) = each(
    ("09:09", "09:09", "15:28", "+$72.75"),
    ("09:08", "09:08", "15:20", "+$51.75"),
    ("12:00", "09:50", "16:33", "+$39.10"),
    ("08:20", "08:42", "14:36", "$0.00"),
  )
  tab = open_morning("Tuesday")
  tab.click("Trays for Guildhall")
  enter_cutoff(tab, time)
  expect tab.is_visible("Its cut-off is {time}, given at 08:10.")
  expect tab.texts(css(".van .tried")) == ["Trial: out from {leaves} to {back}."]
  tab.press("escape")
  expect row(tab, 2, ".back, .cutoff, .held-back") == ["14:36", time, back]
  expect worth_by_night(tab) == worth
}

test "a cut-off that's refused says why, and changes nothing" {
  tab = open_morning("Tuesday")
  for (minute, time, why) in [
    (10, "08:10", "A cut-off has to be later than the clock."),
    (10, "12:01", "A cut-off can't be later than 12:00."),
    (10, "", "Give a time in hours and minutes, such as 09:05."),
    (42, "09:09", "This van has already left. Rewind to give it a cut-off."),
  ] {
    scrub_to(tab, 8, minute)
    tab.click("Trays for Guildhall")
    enter_cutoff(tab, time)
    expect tab.texts(css(".refusal")) == [why]
    tab.press("escape")
    expect tab.attribute("Hold Guildhall", "aria-pressed") == "false"
    expect time_shown(tab) == "08:{minute}" and tab.stored(:local, "holds") is none
  }
}

test "a cut-off changes nothing on the page before it's given, and holds through worse news" {
  tab = open_morning("Wednesday")
  tab.click("Hold College")
  scrub_to(tab, 9, 9)
  before = tab.texts(css(".bulletin, .board, .side"))
  scrub_to(tab, 9, 10)
  expect row(tab, 20, ".cutoff, .held-back") == ["16:48"] and worth_by_night(tab) == "+$41.10"
  give_cutoff(tab, "College", "09:30")
  for hour in [9, 18] {
    scrub_to(tab, hour, 10)
    expect row(tab, 20, ".cutoff, .held-back") == ["09:30", "15:36"]
    expect worth_by_night(tab) == "$0.00"
  }

  scrub_to(tab, 9, 9)
  tab.click("Trays for College")
  expect tab.count(css(".given")) == 0
  enter_cutoff(tab, "09:25")
  expect tab.has_text(css(".refusal"), "already has a cut-off of 09:30, given at 09:10.")
  tab.press("escape")
  expect tab.texts(css(".bulletin, .board, .side")) == before
  expect row(tab, 20, ".held-back") == ["16:48"] and worth_by_night(tab) == "+$41.10"
}

test "a cut-off is added to a hold that was saved without one, and reaches other tabs" {
  (one, other) = (open_tab("/"), open_tab("/"))
  one.store(:local, "holds", `{"Monday":[[2,{"decided":490}]]}`)
  one.reload()
  give_cutoff(one, "Guildhall", "920")
  one.reload()
  for tab in [one, other] {
    expect row(tab, 2, ".cutoff, .held-back") == ["09:20", "15:56"]
  }
}

test "a cut-off that this tab hadn't yet heard of isn't replaced" {
  tab = open_tab("/")
  tab.click("Trays for Guildhall")
  saved = `{"Monday":[[2,{"decided":490,"cutoff":{"given":490,"time":560}}]]}`
  tab.store(:local, "holds", saved, is_heard: false)
  enter_cutoff(tab, "09:00")
  expect tab.has_text(css(".refusal"), "already has a cut-off of 09:20")
}
