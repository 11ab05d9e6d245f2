// Giving a van its first cut-off, in a route's dialog.
import test_tabs { css, wait }
import ../driving {
  enter_cutoff, give_cutoff, open_morning, refusal, row, said, scrub_dialog_to, scrub_to,
  time_shown, worth_by_night,
}
import ../rules/clock { at }

with test_tabs

test "a cut-off holds a route until then, or until its mail is ready, but never sends it early" {
  (time, leaves, back, worth) = each(
    ("09:09", "09:09", "15:28", "+$72.75"),
    ("09:08", "09:08", "15:20", "+$51.75"),
    ("12:00", "09:50", "16:33", "+$39.10"),
    ("08:20", "08:42", "14:36", "$0.00"),
  )
  tab = open_morning("Tuesday")
  tab.click("Trays for Guildhall")
  enter_cutoff(tab, time)
  expect said(tab) == "Its cut-off is {time}, given at 08:10."
  expect tab.texts(css(".van .tried")) == ["Trial: out from {leaves} to {back}."]
  tab.press("escape")
  expect row(tab, 2, ".back, .cutoff, .held-back") == ["14:36", time, back]
  expect worth_by_night(tab) == worth
}

test "a cut-off that's refused says why, and changes nothing" {
  tab = open_morning("Tuesday")
  for (minute, time, why) in [
    (10, "08:10", "A cut-off has to be later than the clock."),
    (10, "12:01", "A cut-off can't be later than 12:00."),
    (10, "", "Give a time in hours and minutes, such as 09:05."),
    (42, "09:09", "This van has already left. Rewind to give it a cut-off."),
  ] {
    scrub_to(tab, at(8, minute))
    tab.click("Trays for Guildhall")
    enter_cutoff(tab, time)
    expect refusal(tab) == why
    tab.press("escape")
    expect tab.attribute("Hold Guildhall", "aria-pressed") == "false"
    expect time_shown(tab) == "08:{minute}" and tab.stored(:local, "holds") is none
  }
}

test "the reason for a refusal follows the clock, but the time isn't tried again" {
  tab = open_morning("Tuesday")
  scrub_to(tab, at(8, 30))
  tab.click("Trays for Guildhall")
  enter_cutoff(tab, "08:25")
  expect refusal(tab) == "A cut-off has to be later than the clock."
  scrub_dialog_to(tab, at(8, 20))
  expect refusal(tab) == ""
  expect tab.attribute("Hold Guildhall", "aria-pressed") == "false"
  scrub_dialog_to(tab, at(8, 42))
  expect refusal(tab) == "This van has already left. Rewind to give it a cut-off."
}

test "the clock's keys are just letters in the cut-off's field" {
  tab = open_morning("Tuesday")
  tab.click("Trays for Guildhall")
  tab.type(css(".cutoff-form input"), "lek")
  wait(1s)
  expect tab.value(css(".cutoff-form input")) == "lek"
  expect time_shown(tab) == "08:10" and not tab.is_visible("Pause")
}

test "a cut-off changes nothing on the page before it's given, and holds through worse news" {
  tab = open_morning("Wednesday")
  tab.click("Hold College")
  scrub_to(tab, at(9, 9))
  before = tab.texts(css(".bulletin, .board, .side"))
  scrub_to(tab, at(9, 10))
  expect row(tab, 20, ".cutoff, .held-back") == ["16:48"] and worth_by_night(tab) == "+$41.10"
  give_cutoff(tab, "College", "09:30")
  for hour in [9, 18] {
    scrub_to(tab, at(hour, 10))
    expect row(tab, 20, ".cutoff, .held-back") == ["09:30", "15:36"]
    expect worth_by_night(tab) == "$0.00"
  }

  scrub_to(tab, at(9, 9))
  tab.click("Trays for College")
  expect said(tab).starts_with("Pick a time")
  enter_cutoff(tab, "09:25")
  expect tab.is_visible("A cut-off of 09:25 forgets your cut-off of 09:30 (given at 09:10).")
  tab.click("Keep mine")
  tab.press("escape")
  expect tab.texts(css(".bulletin, .board, .side")) == before
  expect row(tab, 20, ".held-back") == ["16:48"] and worth_by_night(tab) == "+$41.10"
}
