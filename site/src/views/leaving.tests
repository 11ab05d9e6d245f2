import test_tabs { BrowserTab, css, open_tab, wait }
import ../driving {
  enter_cutoff, give_cutoff, open_morning, opening_hold, refusal, row, said, save_hold,
  scrub_dialog_to, scrub_to, set_prices, time_shown, worth_by_night,
}
import ../rules/clock { at }
import ../rules/holds { Cutoff, Hold }
import ../rules/worth { Prices }

with test_tabs

test "a cut-off holds a route until then, or until its mail is ready, but never sends it early" {
  (time, leaves, back, worth) = each(
    ("09:09", "09:09", "15:28", "+$72.75"),
    ("09:08", "09:08", "15:20", "+$51.75"),
    ("12:00", "09:50", "16:33", "+$39.10"),
    ("08:20", "08:42", "14:36", "$0.00"),
  )
  tab = open_morning("Tuesday")
  tab.click("Trays for Guildhall")
  enter_cutoff(tab, time)
  expect said(tab) == "Its cut-off is {time}, given at 08:10."
  expect tab.texts(css(".van .tried")) == ["Trial: out from {leaves} to {back}."]
  tab.press("escape")
  expect row(tab, 2, ".back, .cutoff, .held-back") == ["14:36", time, back]
  expect worth_by_night(tab) == worth
}

test "a cut-off that's refused says why, and changes nothing" {
  tab = open_morning("Tuesday")
  for (minute, time, why) in [
    (10, "08:10", "A cut-off has to be later than the clock."),
    (10, "12:01", "A cut-off can't be later than 12:00."),
    (10, "", "Give a time in hours and minutes, such as 09:05."),
    (42, "09:09", "This van has already left. Rewind to give it a cut-off."),
  ] {
    scrub_to(tab, at(8, minute))
    tab.click("Trays for Guildhall")
    enter_cutoff(tab, time)
    expect refusal(tab) == why
    tab.press("escape")
    expect tab.attribute("Hold Guildhall", "aria-pressed") == "false"
    expect time_shown(tab) == "08:{minute}" and tab.stored(:local, "holds") is none
  }
}

test "the reason for a refusal follows the clock, but the time isn't tried again" {
  tab = open_morning("Tuesday")
  scrub_to(tab, at(8, 30))
  tab.click("Trays for Guildhall")
  enter_cutoff(tab, "08:25")
  expect refusal(tab) == "A cut-off has to be later than the clock."
  scrub_dialog_to(tab, at(8, 20))
  expect refusal(tab) == ""
  expect tab.attribute("Hold Guildhall", "aria-pressed") == "false"
  scrub_dialog_to(tab, at(8, 42))
  expect refusal(tab) == "This van has already left. Rewind to give it a cut-off."
}

test "the clock's keys are just letters in the cut-off's field" {
  tab = open_morning("Tuesday")
  tab.click("Trays for Guildhall")
  tab.type(css(".cutoff-form input"), "lek")
  wait(1s)
  expect tab.value(css(".cutoff-form input")) == "lek"
  expect time_shown(tab) == "08:10" and not tab.is_visible("Pause")
}

test "a cut-off changes nothing on the page before it's given, and holds through worse news" {
  tab = open_morning("Wednesday")
  tab.click("Hold College")
  scrub_to(tab, at(9, 9))
  before = tab.texts(css(".bulletin, .board, .side"))
  scrub_to(tab, at(9, 10))
  expect row(tab, 20, ".cutoff, .held-back") == ["16:48"] and worth_by_night(tab) == "+$41.10"
  give_cutoff(tab, "College", "09:30")
  for hour in [9, 18] {
    scrub_to(tab, at(hour, 10))
    expect row(tab, 20, ".cutoff, .held-back") == ["09:30", "15:36"]
    expect worth_by_night(tab) == "$0.00"
  }

  scrub_to(tab, at(9, 9))
  tab.click("Trays for College")
  expect said(tab).starts_with("Pick a time")
  enter_cutoff(tab, "09:25")
  expect tab.is_visible("A cut-off of 09:25 forgets your cut-off of 09:30 (given at 09:10).")
  tab.click("Keep mine")
  tab.press("escape")
  expect tab.texts(css(".bulletin, .board, .side")) == before
  expect row(tab, 20, ".held-back") == ["16:48"] and worth_by_night(tab) == "+$41.10"
}

test "a cut-off is added to a hold that was saved without one, and reaches other tabs" {
  (one, other) = (open_tab("/"), open_tab("/"))
  one.store(:local, "holds", `{"Monday":[[2,{"decided":490}]]}`)
  one.reload()
  give_cutoff(one, "Guildhall", "920")
  one.reload()
  for tab in [one, other] {
    expect row(tab, 2, ".cutoff, .held-back") == ["09:20", "15:56"]
  }
}

test "a saved cut-off shows the time that it had at each minute, and questions give its last" {
  tab = open_morning("Wednesday")
  cutoffs: List<Cutoff> = [
    Cutoff { given: at(8, 10), time: at(9, 1) },
    Cutoff { given: at(8, 30), time: at(9, 36) },
    Cutoff { given: at(9, 5), time: at(10, 16) },
  ]
  save_hold(tab, "Wednesday", 20, Hold { decided: at(8, 10), cutoffs })
  for (now, time, back) in [
    (at(9, 5), "10:16", "16:48"),
    (at(9, 4), "09:36", "16:08"),
    (at(8, 30), "09:36", "16:08"),
  ] {
    scrub_to(tab, now)
    expect row(tab, 20, ".cutoff, .held-back") == [time, back]
  }

  scrub_to(tab, at(8, 29))
  expect row(tab, 20, ".cutoff") == ["09:01"]
  tab.click("Hold College")
  expect tab.is_visible("This also forgets your cut-off of 10:16.")
  tab.click("Keep mine")
  tab.click("Verdicts")
  tab.click(css(`.stake[aria-label$="watch College on Wednesday"]`))
  expect tab.has_text(css("dialog"), "You gave College a cut-off of 10:16.")
}

test "a cut-off that this tab hadn't yet heard of isn't replaced" {
  tab = open_tab("/")
  tab.click("Trays for Guildhall")
  save_hold(tab, "Monday", 2, opening_hold(cutoff: at(9, 20)), is_heard: false)
  enter_cutoff(tab, "09:00")
  expect refusal(tab).contains("already has a cut-off of 09:20")
}

fn choices_for(tab: BrowserTab, route: Str, part: Str = "tr") -> List<Text> {
  tab.click("Trays for {route}")
  shown = tab.texts(css(".choices tbody {part}"))
  tab.press("escape")
  shown
}

const ends = "td:is(:first-child, :last-child)"

test "a van's choices are listed at the user's prices, and the best is marked" {
  tab = open_morning("Friday")
  expect choices_for(tab, "Trade Park") == [
    "08:46 15:01 0 0 0 $0.00",
    "08:49 15:08 +80 0 0 +$12.00",
    "09:00 15:26 +216 0 0 +$32.40",
    "09:24 Best 15:55 +329 0 0 +$49.35",
    "09:29 16:06 +453 +6 min +2 −$16.55",
  ]
  set_prices(tab, Prices { missed_dollars: 0 })
  expect choices_for(tab, "Trade Park", part: "tr:has(.best) {ends}") == ["09:29 Best", "+$63.45"]
  set_prices(tab, Prices { piece_cents: 0 })
  expect choices_for(tab, "Trade Park", part: ends)[..8]
    == ["08:46 Best", "$0.00", "08:49", "$0.00", "09:00", "$0.00", "09:24", "$0.00"]
}

test "a waiting van's choices begin at the clock, and picking one gives that cut-off" {
  tab = open_morning("Tuesday")
  tab.click("Hold Guildhall")
  scrub_to(tab, at(9, 10))
  expect choices_for(tab, "Guildhall", part: ends)
    == ["09:10 Best", "+$72.75", "09:29", "+$16.90", "09:48", "+$23.65", "09:50", "+$39.10"]
  tab.click("Trays for Guildhall")
  expect tab.texts(css(".pick")) == ["09:29", "09:48", "09:50"]
  tab.press_in("Cut-off at 09:29", "enter")
  expect tab.is_focused("Cut-off at 09:29")
  tab.click("Cut-off at 09:48")
  expect said(tab) == "Its cut-off is 09:48, given at 09:10."
  tab.click("Cut-off at 09:29")
  tab.press("escape")
  expect row(tab, 2, ".cutoff, .held-back, .worth") == ["09:29", "15:56", "+$17"]
}

test "a van has choices until the minute that it leaves, and the focus outlasts them" {
  tab = open_morning("Tuesday")
  scrub_to(tab, at(8, 41))
  tab.click("Trays for Guildhall")
  tab.press_in("Cut-off at 09:29", ".")
  expect time_shown(tab) == "08:42" and tab.count(css(".choices")) == 0
  expect tab.is_focused(css(".leaving"))
}

test "from the minute that the trial's van leaves, its dialog says when, and invites nothing" {
  (hold, leaves, has_left) = each<(Hold?, Int, Text)>(
    (none, at(8, 42), "The van left at 08:42."),
    (some(opening_hold()), at(9, 50), "The trial's van left at 09:50."),
    (some(opening_hold(sent: at(9, 0))), at(9, 0), "The trial's van left at 09:00."),
  )
  tab = open_morning("Tuesday")
  save_hold(tab, "Tuesday", 2, hold)
  scrub_to(tab, leaves - 1)
  tab.click("Trays for Guildhall")
  expect said(tab)
    == "Pick a time, or type one. A cut-off holds the van until then, or until its mail is all ready."
  for key in [".", "e"] {
    tab.press_in("Close", key)
    expect said(tab) == has_left
  }
}

test "the choices use only the news so far" {
  tab = open_morning("Wednesday")
  tab.click("Hold College")
  scrub_to(tab, at(9, 10))
  expect choices_for(tab, "College", part: "td:last-child").last() == "+$41.10"
  scrub_to(tab, at(9, 45))
  expect choices_for(tab, "College", part: "td:last-child").last() == worth_by_night(tab)
  expect worth_by_night(tab).starts_with("−")
}

test "on a phone, the widest choices fit without scrolling" {
  tab = open_morning("Wednesday")
  tab.click("Hold World's End")
  scrub_to(tab, at(9, 50))
  tab.click("Trays for World's End")
  for width in [320, 390, 420] {
    tab.resize(width, 700)
    expect not tab.overflows_horizontally(css(".route-dialog, .choices, .choices td, .cutoff-form"))
  }
}
