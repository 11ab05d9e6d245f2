import test_tabs { BrowserTab, css, open_tab }
import ../driving { give_cutoff, number, open_morning, other_prices, scrub_to, set_prices }
import ../rules/clock { at }
import ../rules/worth { Prices }

with test_tabs

// Pieces, overtime, collections and worth.
fn so_far(tab: BrowserTab) -> List<Text> { tab.texts(css(".score dd:nth-of-type(1)")) }

fn by_night(tab: BrowserTab) -> List<Text> { tab.texts(css(".score dd:nth-of-type(2)")) }

test "the comparison runs with the clock, and ends where it was projected to" {
  tab = open_tab("/")
  tab.click("Hold Guildhall")
  expect so_far(tab) == ["0", "0m", "0", "$0.00"]
  expect by_night(tab) == ["+503", "+25m", "+2", "−$23.30"]

  // The real van has done four streets, with 821 pieces, and the held one three, with 841.
  scrub_to(tab, at(12, 52))
  expect so_far(tab) == ["+20", "0m", "+1", "−$37.00"]

  tab.click("Skip to the end")
  expect so_far(tab) == ["+503", "+25m", "+2", "−$23.30"]
  expect tab.texts(css(".both"))
    == ["Real 34,496, trial 34,999", "Real 3 min, trial 28 min", "Real 0, trial 2"]
}

test "the whole trial's worth is that of its rows, give or take their rounding" {
  tab = open_tab("/")
  tab.click("Hold 30 short routes")
  rows = tab.texts(css(".route .worth")).map(number)
  expect rows.size == 30 and tab.is_visible("30 routes held") and by_night(tab)[0] == "+7,761"
  expect (number(by_night(tab)[3]) - rows.sum() * 100).abs() <= 30 * 50
}

test "a hold that looked good turns bad as the truck slips" {
  tab = open_morning("Wednesday")
  tab.click(css(".comparison .primary"))
  expect number(by_night(tab)[3]) > 0
  scrub_to(tab, at(9, 45))
  expect number(by_night(tab)[3]) < 0
}

test "a hold is counted from its decision, and projected to matter from the bad news" {
  tab = open_tab("/")
  scrub_to(tab, at(7, 33))
  tab.click("Hold Guildhall")
  expect tab.is_visible("1 route held") and by_night(tab) == ["0", "0m", "0", "$0.00"]
  scrub_to(tab, at(7, 34))
  expect by_night(tab) == ["+503", "+25m", "+2", "−$23.30"]
  scrub_to(tab, at(7, 32))
  expect tab.is_visible("0 routes held")
}

test "hindsight is about the recorded day, whatever has been held" {
  tab = open_tab("/")
  tab.click("Hold 30 short routes")
  tab.click("Skip to the end")
  with_holds = tab.texts(css(".hindsight p"))
  tab.click("Clear holds")
  tab.click("Clear")
  expect tab.texts(css(".hindsight p")) == with_holds and tab.is_visible("Replay with those held")
  scrub_to(tab, at(18, 59))
  expect tab.count(css(".hindsight")) == 0
}

test "hindsight comes at the end, and replaying it earns what it promised" {
  tab = open_tab("/")
  tab.click("Hold Guildhall")
  tab.click("Hold College")
  tab.click("Hold Wharf Lofts")
  scrub_to(tab, at(9, 0))
  tab.click("Go now: College")
  expect not tab.is_visible("Replay with those held")
  tab.click("Skip to the end")
  promised = tab.texts(css(".hindsight b"))[0]
  tab.click("Replay with those held")
  expect tab.is_visible("You chose differently for 2 routes.")
  tab.click("Replace")
  expect tab.is_visible("Pause") and tab.attribute("Hold Guildhall", "aria-pressed") == "false"
  tab.click("Skip to the end")
  expect so_far(tab)[3] == promised
}

test "replaying with hindsight leaves the user's own holds alone unless she agrees" {
  tab = open_tab("/")
  tab.click("Hold Guildhall")
  tab.click("Skip to the end")
  tab.click("Replay with those held")
  tab.press("escape")
  expect tab.attribute("Hold Guildhall", "aria-pressed") == "true"
  expect so_far(tab) == ["+503", "+25m", "+2", "−$23.30"]
}

test "replaying with hindsight asks before it turns a cut-off into the full wait" {
  tab = open_tab("/")
  give_cutoff(tab, "Wharf Lofts", "09:00")
  tab.click("Skip to the end")
  promised = tab.texts(css(".hindsight b"))[0]
  tab.click("Replay with those held")
  expect tab.is_visible("You chose differently for 1 route.")
  tab.click("Replace")
  tab.click("Skip to the end")
  expect so_far(tab)[3] == promised
}

// If waiting costs nothing, all 30 short routes pay, and their 7,761 pieces are worth $1,552.20.
test "hindsight picks its routes at the user's prices" {
  tab = open_tab("/")
  tab.click("Skip to the end")
  set_prices(tab, Prices { piece_cents: 0 })
  expect tab.texts(css(".hindsight"))
    == ["With hindsight, no route was worth holding for all of its mail."]

  set_prices(tab, Prices { piece_cents: 20, overtime_dollars: 0, missed_dollars: 0 })
  expect tab.texts(css(".hindsight p"))
    == ["With hindsight, 30 routes were worth the full wait, for +$1,552.20."]
  tab.click("Replay with those held")
  tab.click("Skip to the end")
  expect tab.is_visible("30 routes held") and so_far(tab)[3] == "+$1,552.20"
}

test "the comparison is at the user's prices" {
  tab = open_tab("/")
  set_prices(tab, other_prices)
  tab.click("Hold Guildhall")
  scrub_to(tab, at(12, 52))
  expect (so_far(tab)[3], by_night(tab)[3]) == ("−$1.00", "+$65.60")
}

// Tuesday's news is the longest, and by 19:00 there's hindsight to fit in too.
test "on a phone, a whole route is on the first screen when there are holds" {
  tab = open_morning("Tuesday")
  tab.click("Hold 36 short routes")
  for (hour, width, height) in [(8, 320, 568), (19, 375, 667)] {
    scrub_to(tab, at(hour, 0))
    tab.resize(width, height)
    first = tab.bounding_box(css("#route-1"))
    expect tab.bounding_box(css(".masthead")).y == 0.0
    expect first.y + first.height <= F64(height)
    expect not tab.overflows_horizontally(css(".net, .net dt"))
  }
}

test "a phone shows the worth, and the rest of the comparison when it's asked for" {
  tab = open_tab("/")
  tab.click("Hold Guildhall")
  expect not tab.is_visible("Details")
  tab.resize(390, 800)
  expect by_night(tab) == ["−$23.30"] and not tab.is_visible(css(".comparison figure"))
  tab.press_in("Details", "enter")
  expect by_night(tab) == ["+503", "+25m", "+2", "−$23.30"]
  expect tab.is_visible(css(".comparison figure"))
}
