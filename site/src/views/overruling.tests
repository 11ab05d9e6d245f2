// Giving a time to a van that has orders ahead of the clock.
import test_tabs { BrowserTab, css, wait }
import ../driving {
  enter_cutoff, give_cutoff, open_morning, opening_hold, pick_morning, question, refusal, row, said,
  save_hold, scrub_dialog_to, scrub_to, sent_and_rewound, time_shown, worth_by_night,
}
import ../rules/clock { at }
import ../rules/holds { Hold }

with test_tabs

// The trial's trip and its worth, once the day is over.
fn outcome(tab: BrowserTab) -> Text {
  scrub_dialog_to(tab, at(19, 0))
  "{tab.texts(css(".van .tried"))[0]} {worth_by_night(tab)}"
}

// College is given three times on Wednesday, and its dialog is open at `now`.
fn changed_and_rewound(now: Int) -> BrowserTab {
  tab = open_morning("Wednesday")
  tab.click("Trays for College")
  for (minute, time) in [(at(8, 10), "09:01"), (at(8, 30), "09:36"), (at(9, 5), "10:16")] {
    scrub_dialog_to(tab, minute)
    enter_cutoff(tab, time)
  }

  scrub_dialog_to(tab, now)
  tab
}

test "a new time asks about an order to go that's ahead, and wins after a yes" {
  set_time_limit(120s)
  tab = sent_and_rewound()
  saved = tab.stored(:local, "holds")
  tab.click("Trays for Guildhall")
  for answer in ["Keep mine", "Replace"] {
    expect row(tab, 2, ".cutoff").is_empty() and tab.stored(:local, "holds") == saved
    tab.click("Cut-off at 09:09")
    expect question(tab) == "A cut-off of 09:09 forgets your order to go at 08:45."
    tab.click(answer)
    expect tab.count(css("dialog")) == 1 and tab.is_focused("Cut-off at 09:09")
  }

  expect outcome(tab) == "Trial: out from 09:09 to 15:28. +$72.75"
}

test "Hold several skips a van that has an order to go ahead" {
  set_time_limit(120s)
  tab = sent_and_rewound()
  tab.click("Hold several")
  tab.click("Cut-off for all held vans")
  enter_cutoff(tab, "09:09")
  expect tab.is_visible("Cut-off of 09:09: set 0, skipped 1.")

  // Its hold is ahead too now, so it has a best time, as 32 other routes have.
  scrub_to(tab, at(8, 0))
  tab.click("Hold several")
  tab.click("Each until its best time (32)")
  scrub_to(tab, at(8, 45))
  expect row(tab, 2, ".cutoff, .worth") == ["$0"]
}

test "a new time asks about every change that's ahead, even if it's the time that the van has" {
  set_time_limit(120s)
  (time, agrees, ends_up) = each(
    ("08:50", false, "Trial: out from 10:16 to 16:22. −$16.50"),
    ("08:50", true, "Trial: out from 08:50 to 14:56. $0.00"),
    ("09:01", true, "Trial: out from 09:01 to 15:07. $0.00"),
  )
  tab = changed_and_rewound(at(8, 10))
  enter_cutoff(tab, time)
  expect question(tab)
    == "A cut-off of {time} forgets your change to 09:36 (given at 08:30) and your change to 10:16 (given at 09:05)."
  if agrees { tab.click("Replace") } else { tab.press("escape") }
  expect said(tab) == "Its cut-off is {if agrees { time } else { "09:01" }}, given at 08:10."
  expect outcome(tab) == ends_up

  tab.reload()
  pick_morning(tab, "Wednesday")
  tab.click("Trays for College")
  expect outcome(tab) == ends_up
}

test "ten more minutes asks about just what's ahead, and leaves the earlier times" {
  set_time_limit(120s)
  tab = changed_and_rewound(at(8, 40))
  tab.click("Ten more minutes")
  expect question(tab) == "A cut-off of 09:46 forgets your change to 10:16 (given at 09:05)."
  tab.click("Replace")
  expect said(tab) == "Its cut-off is 09:46, given at 08:40."
  expect outcome(tab) == "Trial: out from 09:46 to 15:52. $0.00"
  for (now, shown) in [(at(8, 20), "09:01"), (at(8, 35), "09:36")] {
    scrub_dialog_to(tab, now)
    expect row(tab, 20, ".cutoff") == [shown]
  }
}

test "the time that a row advises can replace a cut-off that's ahead, but a bad one asks nothing" {
  set_time_limit(120s)
  tab = open_morning("Tuesday")
  scrub_to(tab, at(8, 30))
  tab.click("Trays for Guildhall")
  enter_cutoff(tab, "09:50")
  scrub_dialog_to(tab, at(8, 10))
  expect row(tab, 2, ".advice") == ["Best: go 09:09, +$73"]
  enter_cutoff(tab, "12:01")
  expect refusal(tab) == "A cut-off can't be later than 12:00."
  expect question(tab) == ""

  tab.click("Cut-off at 09:09")
  expect question(tab) == "A cut-off of 09:09 forgets your cut-off of 09:50 (given at 08:30)."
  tab.click("Replace")
  expect said(tab) == "Its cut-off is 09:09, given at 08:10."
  expect tab.attribute("Hold Guildhall", "data-tip") == "Held from 08:10. Press to take that back."
  expect outcome(tab) == "Trial: out from 09:09 to 15:28. +$72.75"
}

test "after a yes, the time that a van already has dates from this minute" {
  set_time_limit(120s)
  tab = changed_and_rewound(at(8, 20))
  enter_cutoff(tab, "09:01")
  tab.click("Replace")
  expect said(tab) == "Its cut-off is 09:01, given at 08:20."
}

test "ten more minutes asks nothing if it's refused, and a rewind alone asks nothing" {
  tab = open_morning("Tuesday")
  save_hold(tab, "Tuesday", 2, opening_hold(sent: at(8, 45), cutoff: at(12, 0)))
  tab.click("Trays for Guildhall")
  tab.click("Ten more minutes")
  expect refusal(tab) == "A cut-off can't be later than 12:00."
  expect question(tab) == ""
  scrub_dialog_to(tab, at(8, 45))
  enter_cutoff(tab, "09:09")
  expect refusal(tab).contains("already left") and question(tab) == ""
  scrub_dialog_to(tab, at(8, 44))
  expect refusal(tab) == "" and question(tab) == ""
}

test "the question pauses the clock, and the clock's keys can't move it meanwhile" {
  set_time_limit(120s)
  tab = sent_and_rewound()
  tab.set_frame_rate(5)
  tab.click("Play")
  tab.click("Trays for Guildhall")
  enter_cutoff(tab, "09:09")
  asked = time_shown(tab)
  for key in ["l", "k"] { tab.press(key) }
  wait(5s)
  tab.click("Replace")
  wait(1s)
  expect time_shown(tab) == asked and said(tab) == "Its cut-off is 09:09, given at {asked}."
}

test "a question lists an order to go, a first cut-off and a change, in that order" {
  set_time_limit(120s)
  tab = open_morning("Wednesday")
  tab.click("Hold College")
  for (minute, time) in [(20, "09:01"), (30, "09:36")] {
    scrub_to(tab, at(8, minute))
    give_cutoff(tab, "College", time)
  }

  scrub_to(tab, at(9, 0))
  tab.click("Go now: College")
  scrub_to(tab, at(8, 10))
  tab.click("Trays for College")
  enter_cutoff(tab, "09:10")
  expect question(tab)
    == "A cut-off of 09:10 forgets your order to go at 09:00, your cut-off of 09:01 (given at 08:20) "
      + "and your change to 09:36 (given at 08:30)."
  tab.click("Replace")
  expect outcome(tab) == "Trial: out from 09:10 to 15:16. $0.00"
}
