import test_tabs { css, open_tab, wait }
import ../driving {
  drawn_spans, drawn_times, give_cutoff, open_morning, opening_hold, pick_morning, row, save_hold,
  scrub_to, time_shown,
}
import ../rules/clock { at }

with test_tabs

// 503 pieces at 15¢, less 25 minutes at $45 an hour and two collections at $40, is −$23.30.
test "a hold adds its own return and its worth to the row, until it's taken back" {
  tab = open_tab("/")
  tab.click("Hold Guildhall")
  expect row(tab, 2, ".back, .held-back, .worth") == ["15:10", "16:25", "−$23"]
  tab.click("Hold Guildhall")
  expect row(tab, 2, ".back, .held-back, .worth") == ["15:10"]
}

test "taking one hold back leaves the others" {
  tab = open_tab("/")
  tab.click("Hold Guildhall")
  tab.click("Hold Quayside")
  quayside = row(tab, 7, ".held-back, .worth")
  expect quayside.size == 2 and tab.is_visible("2 routes held")
  tab.click("Hold Guildhall")
  expect tab.is_visible("1 route held") and row(tab, 2, ".held-back, .worth").is_empty()
  expect row(tab, 7, ".held-back, .worth") == quayside
}

test "the trial is drawn from the decision on, beneath a real line that doesn't move" {
  tab = open_tab("/")
  tab.click("Hold Guildhall")
  expect drawn_spans(tab, "#route-2 :is(.driving, .trial-wait, .trial-trip, .trial-overtime)")
    == ["08:42-15:10", "08:10-09:32", "09:32-16:25", "16:00-16:25"]
  expect drawn_times(tab, "#route-2 .trial-missed") == ["11:15", "13:30"]
  expect tab.bounding_box(css("#route-2 .trial-trip")).y
    > tab.bounding_box(css("#route-2 .driving")).y
}

// It leaves with 162 of its late pieces, which add 8 minutes, so it's back 46 minutes later.
test "a waiting van can be sent with the mail that it has" {
  tab = open_tab("/")
  tab.click("Hold Guildhall")
  expect not tab.is_visible("Go now: Guildhall")
  scrub_to(tab, at(9, 20))
  tab.click("Go now: Guildhall")
  expect row(tab, 2, ".held-back, .worth") == ["15:56", "−$56"]
  expect not tab.is_visible("Go now: Guildhall")

  scrub_to(tab, at(9, 19))
  expect row(tab, 2, ".held-back") == ["16:25"]
}

test "a Hold button only stands out from the bad news until its van leaves" {
  tab = open_tab("/")
  for (hour, minute, is_quiet) in [(7, 33, true), (7, 34, false), (8, 41, false), (8, 42, true)] {
    scrub_to(tab, at(hour, minute))
    expect tab.is_visible(css("#hold-2.quiet")) == is_quiet
  }

  tab.click("Hold Guildhall")
  expect not tab.is_visible(css("#hold-2.quiet"))
}

test "holding a van that has left rewinds first, so that no decision is backdated" {
  tab = open_tab("/")
  scrub_to(tab, at(8, 42))
  tab.click("Hold Guildhall")
  expect time_shown(tab) == "08:10"
  expect row(tab, 2, ".held-back") == ["16:25"]
}

test "a hold is kept through a rewind and a look at another morning, and shows in neither" {
  tab = open_tab("/")
  tab.click("Hold Guildhall")
  scrub_to(tab, at(8, 9))
  expect row(tab, 2, ".held-back").is_empty() and tab.count(css(".route .trial-trip")) == 0
  pick_morning(tab, "Friday")
  expect tab.attribute("Hold Guildhall", "aria-pressed") == "false"
  pick_morning(tab, "Monday")
  scrub_to(tab, at(8, 10))
  expect row(tab, 2, ".held-back") == ["16:25"]
}

test "sending a van by the keyboard leaves the focus on its row" {
  tab = open_tab("/")
  tab.click("Hold College")
  scrub_to(tab, at(9, 0))
  tab.press_in("Go now: College", "enter")
  expect tab.count(css("#route-20 :focus")) == 1
}

test "Held asks only if there's an order to go, even one that lies ahead of the clock" {
  warning = "This also forgets your order to go at 09:09."
  tab = open_morning("Tuesday")
  tab.click("Hold Guildhall")
  scrub_to(tab, at(9, 9))
  tab.click("Go now: Guildhall")
  expect row(tab, 2, ".held-back, .worth") == ["15:28", "+$73"]
  tab.click("Hold Guildhall")
  expect tab.is_visible("Take back the hold on Guildhall?") and tab.is_visible(warning)
  if each(true, false) { tab.press("escape") } else { tab.click("Keep mine") }
  expect row(tab, 2, ".held-back, .worth") == ["15:28", "+$73"]

  scrub_to(tab, at(8, each(30, 0)))
  tab.click("Hold Guildhall")
  expect tab.is_visible(warning)
  tab.click("Take back")
  expect tab.attribute("Hold Guildhall", "aria-pressed") == "false"
  for is_held in [true, false] {
    tab.click("Hold Guildhall")
    expect tab.count(css("dialog")) == 0
    expect tab.attribute("Hold Guildhall", "aria-pressed") == "{is_held}"
  }
}

test "Held asks about an order to go that this tab hadn't yet heard of" {
  tab = open_tab("/")
  tab.click("Hold Guildhall")
  save_hold(tab, "Monday", 2, opening_hold(sent: at(9, 20)), is_heard: false)
  tab.click("Hold Guildhall")
  expect tab.is_visible("This also forgets your order to go at 09:20.")
  tab.press("escape")
  scrub_to(tab, at(9, 20))
  expect row(tab, 2, ".held-back") == ["15:56"]
}

test "Held's question outlasts a playing clock, and a yes leaves the other routes alone" {
  tab = open_tab("/")
  tab.set_frame_rate(5)
  for name in ["Guildhall", "College"] { tab.click("Hold {name}") }
  scrub_to(tab, at(9, 0))
  for name in ["Guildhall", "College"] { tab.click("Go now: {name}") }
  tab.click("Play")
  tab.click("Hold College")
  wait(1s)
  tab.click("Take back")
  expect tab.is_visible("1 route held") and row(tab, 2, ".held-back") == ["15:28"]
}

test "Held asks about a cut-off, and about both it and an order to go" {
  tab = open_morning("Wednesday")
  tab.click("Hold College")
  scrub_to(tab, at(9, 10))
  give_cutoff(tab, "College", "09:30")
  scrub_to(tab, at(9, 9))
  tab.click("Hold College")
  expect tab.is_visible("This also forgets your cut-off of 09:30.")
  tab.click("Keep mine")

  scrub_to(tab, at(9, 20))
  tab.click("Go now: College")
  expect row(tab, 20, ".cutoff, .held-back") == ["09:30", "15:26"]
  scrub_to(tab, at(9, 15))
  expect row(tab, 20, ".cutoff, .held-back") == ["09:30", "15:36"]
  tab.click("Hold College")
  expect tab.is_visible("This also forgets your order to go at 09:20 and your cut-off of 09:30.")
  tab.click("Take back")
  expect row(tab, 20, ".cutoff, .held-back").is_empty()
}
