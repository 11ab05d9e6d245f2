// Changing a cut-off in a route's dialog.
import test_tabs { BrowserTab, css }
import ../driving {
  enter_cutoff, give_cutoff, open_morning, open_with_cutoff, pick_morning, question, refusal, row,
  said, save_holds, scrub_dialog_to, scrub_to, time_shown, worth_by_night,
}
import ../rules/clock { at }
import ../rules/holds { Cutoff, Hold }
import ../rules/town

with test_tabs

// The row's cut-off and projected return, and the trial's worth by night.
fn figures(tab: BrowserTab, route: Int) -> List<Text> {
  row(tab, route, ".cutoff, .held-back") + [worth_by_night(tab)]
}

test "a cut-off follows the best time as the news changes, and nothing is asked" {
  set_time_limit(120s)
  tab = open_with_cutoff("Wednesday", "College", "09:01", at(8, 30))
  expect figures(tab, 20) == ["09:01", "15:07", "$0.00"]
  tab.press_in("Cut-off at 09:36", "enter")
  expect tab.count(css("dialog")) == 1 and tab.is_focused("Cut-off at 09:36")
  expect time_shown(tab) == "08:30" and said(tab) == "Its cut-off is 09:36, given at 08:30."
  expect figures(tab, 20) == ["09:36", "16:08", "+$71.10"]
  scrub_dialog_to(tab, at(9, 5))
  expect figures(tab, 20) == ["09:36", "15:42", "$0.00"]
  tab.click("Cut-off at 10:16")
  expect figures(tab, 20) == ["10:16", "16:48", "+$41.10"]
  scrub_dialog_to(tab, at(19, 0))
  expect tab.texts(css(".van .tried")) == ["Trial: out from 10:16 to 16:22."]
  expect worth_by_night(tab) == "−$16.50"
}

test "a change to a bad time is refused, and one to the same time changes nothing" {
  tab = open_with_cutoff("Tuesday", "Guildhall", "09:50", at(9, 0))
  saved = tab.stored(:local, "holds")
  for (time, why) in [
    ("09:00", " A cut-off has to be later than the clock."),
    ("12:01", " A cut-off can't be later than 12:00."),
    ("soon", " Give a time in hours and minutes, such as 09:05."),
    ("09:50", ""),
  ] {
    enter_cutoff(tab, time)
    expect said(tab) == "Its cut-off is 09:50, given at 08:10.{why}"
    expect worth_by_night(tab) == "+$39.10" and tab.stored(:local, "holds") == saved
  }

  enter_cutoff(tab, "909")
  expect said(tab) == "Its cut-off is 09:09, given at 09:00."
  expect figures(tab, 2) == ["09:09", "15:28", "+$72.75"] and time_shown(tab) == "09:00"
}

test "a van that has a cut-off can be told to go on time after all" {
  tab = open_with_cutoff("Tuesday", "Guildhall", "09:50", at(8, 42))
  expect tab.texts(css(".soonest")) == ["08:42"]
  scrub_dialog_to(tab, at(8, 41))
  tab.click("Cut-off at 08:42")
  expect figures(tab, 2) == ["08:42", "14:36", "$0.00"]
}

test "a change alters nothing before its minute, and an earlier one replaces it after a yes" {
  set_time_limit(120s)
  tab = open_with_cutoff("Wednesday", "College", "09:01", at(8, 29))
  everything = css(".bulletin, .board, .side, .route-dialog")
  before = tab.texts(everything)
  scrub_dialog_to(tab, at(8, 30))
  tab.click("Cut-off at 09:36")
  scrub_dialog_to(tab, at(8, 29))
  expect tab.texts(everything) == before

  enter_cutoff(tab, "09:20")
  tab.click("Replace")
  for now in [at(8, 29), at(8, 30)] {
    scrub_dialog_to(tab, now)
    expect said(tab) == "Its cut-off is 09:20, given at 08:29."
  }
}

test "changes are shared and saved, count as one cut-off, and are skipped by Hold several" {
  set_time_limit(120s)
  (tab, other) = (open_morning("Wednesday"), open_morning("Wednesday"))
  tab.click("Hold several")
  tab.click("Each until its best time (17)")
  for each_tab in [tab, other] { scrub_to(each_tab, at(8, 30)) }
  expect tab.is_visible("17 routes held") and worth_by_night(tab) == "−$32.25"
  rest = tab.texts(css(".route:not(#route-20)"))
  for time in ["09:20", "09:36"] { give_cutoff(tab, "College", time) }
  expect worth_by_night(tab) == "+$38.85" and worth_by_night(other) == "+$38.85"
  expect tab.texts(css(".route:not(#route-20)")) == rest

  tab.click("Hold several")
  tab.click("Cut-off for all held vans")
  enter_cutoff(tab, "09:40")
  expect tab.is_visible("Cut-off of 09:40: set 0, skipped 17.")
  tab.reload()
  pick_morning(tab, "Wednesday")
  scrub_to(tab, at(8, 30))
  expect worth_by_night(tab) == "+$38.85"
  tab.click("Clear holds")
  expect tab.is_visible("This forgets 17 holds, 17 cut-offs and 0 orders to go.")
}

const ten_more = "Ten more minutes"

test "each press adds ten minutes to the cut-off, and keeps the focus" {
  tab = open_with_cutoff("Tuesday", "Guildhall", "08:50", at(8, 45))
  enter_cutoff(tab, "soon")
  tab.focus(ten_more)
  for (time, back, worth) in [("09:00", "15:03", "+$25.95"), ("09:10", "15:29", "+$72.75")] {
    tab.press("enter")
    expect said(tab) == "Its cut-off is {time}, given at 08:45."
    expect figures(tab, 2) == [time, back, worth]
    expect tab.is_focused(ten_more) and time_shown(tab) == "08:45"
  }
}

test "ten more minutes stops at noon, and isn't offered once the van has left with all its mail" {
  tab = open_with_cutoff("Tuesday", "Guildhall", "11:55", at(8, 10))
  tab.click(ten_more)
  expect said(tab) == "Its cut-off is 12:00, given at 08:10."
  saved = tab.stored(:local, "holds")
  for now in [at(8, 10), at(9, 49)] {
    scrub_dialog_to(tab, now)
    tab.click(ten_more)
    expect said(tab) == "Its cut-off is 12:00, given at 08:10. A cut-off can't be later than 12:00."
    expect tab.stored(:local, "holds") == saved
  }

  scrub_dialog_to(tab, at(9, 50))
  expect not tab.is_visible(ten_more)
}

test "ten more minutes is offered from the minute of a cut-off until the van leaves" {
  tab = open_morning("Tuesday")
  tab.click("Trays for Guildhall")
  expect not tab.is_visible(ten_more)
  tab.press("escape")
  tab.click("Hold Guildhall")
  tab.click("Trays for Guildhall")
  expect not tab.is_visible(ten_more)
  enter_cutoff(tab, "09:09")
  for (now, is_offered) in [(at(8, 9), false), (at(8, 10), true), (at(9, 8), true)] {
    scrub_dialog_to(tab, now)
    expect tab.is_visible(ten_more) == is_offered
  }

  tab.press_in(ten_more, ".")
  expect not tab.is_visible(ten_more) and tab.is_focused(css(".leaving"))
  left = "The trial's van left at 09:09. Its cut-off is 09:09, given at 08:10."
  expect said(tab) == left
  enter_cutoff(tab, "09:29")
  expect said(tab) == "{left} This van has already left. Rewind to give it a cut-off."
}

// Guildhall isn't due out until 08:42.
test "ten more minutes is refused if the cut-off still wouldn't be later than the clock" {
  tab = open_with_cutoff("Tuesday", "Guildhall", "08:20", at(8, 30))
  tab.click(ten_more)
  expect said(tab)
    == "Its cut-off is 08:20, given at 08:10. A cut-off has to be later than the clock."
  scrub_dialog_to(tab, at(8, 29))
  tab.click(ten_more)
  expect said(tab) == "Its cut-off is 08:30, given at 08:29."
}

test "on a phone, the ways to change a cut-off fit, and a refusal doesn't move the button" {
  set_time_limit(120s)
  tab = open_with_cutoff("Wednesday", "World's End", "11:50", at(8, 20))
  for width in [320, 390] {
    tab.resize(width, 700)
    enter_cutoff(tab, "11:50")
    tab.click(ten_more)
    before = tab.bounding_box(ten_more)
    tab.click(ten_more)
    expect refusal(tab).contains("later than 12:00") and tab.bounding_box(ten_more) == before
    expect not tab.overflows_horizontally(css(".route-dialog, .choices, .choices td, .cutoff-form"))
  }
}

// This is the most that a morning can hold. The cut-offs go back and forth between 11:59 and 12:00.
test "every route's cut-off can have been changed in every minute" {
  set_time_limit(120s)
  cutoffs =
    List.filled_by(419, index => Cutoff { given: at(5, 0) + index, time: at(12, 0) - index % 2 })
  hold = Hold { decided: at(5, 0), cutoffs }
  tab = open_morning("Wednesday")
  save_holds(tab, "Wednesday", Map.of(town.routes, route => (route.number, hold)))
  tab.click("Trays for College")
  scrub_dialog_to(tab, at(10, 1))
  expect said(tab) == "Its cut-off is 11:59, given at 10:01."
  tab.click(ten_more)
  expect question(tab).split_text("your change to").list().size == 1 + 117
  tab.click("Replace")
  expect said(tab) == "Its cut-off is 12:00, given at 10:01."

  // Old Town's six vans left on time with all of their mail, in even minutes, so under 12:00.
  expect tab.texts(css(".route .cutoff"))
    == List<Text>.filled_by(36, index => if index < 6 or index == 19 { "12:00" } else { "11:59" })
}
