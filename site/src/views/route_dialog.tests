import test_tabs { BrowserTab, css, open_tab, role }
import ../driving { time_shown }
import ../rules/clock { at }

with test_tabs

fn scrub_to(tab: BrowserTab, hour: Int, minute: Int) {
  tab.type("Time in this history", "{at(hour, minute)}")
}

test "a route opens on its latest tray, whose history shows where it has stalled" {
  tab = open_tab("/")
  tab.click("Trays for Guildhall")
  expect tab.texts(css(".tray-button[aria-pressed=true]"))
    == ["02-12 179 pieces On a truck stalled 15 min"]
  expect tab.texts(css(".history li")) == [
    "06:48 Plant sorter 12 min, usually 12 min",
    "07:00 Plant dock 15 min, usually 15 min",
    "07:15 On a truck Stalled here 55 min so far, usually 40 min 07:34: The last truck has a flat tire on the bypass. A fitter is on the way.",
  ]
}

test "a history follows the clock, on the real day and in the trial" {
  tab = open_tab("/")
  tab.click("Hold Guildhall")
  tab.click("Trays for Guildhall")
  scrub_to(tab, 12, 19)
  expect tab.texts(css(".fate")) == [
    "Left behind. Its van went at 08:42.",
    "Trial: In the van since 09:32, with 89 of 179 delivered.",
  ]
  scrub_to(tab, 12, 52)
  expect tab.texts(css(".fate"))[1] == "Trial: Delivered. The last doorstep scan was at 12:52."
  expect tab.texts(css(".collections p"))[0]
    == "County court: collection at 10:48. Trial: not collected by 11:15."

  scrub_to(tab, 6, 47)
  expect tab.is_visible("It hasn't reached the plant yet.")
  tab.press("escape")
  expect tab.count(role(:dialog)) == 0 and time_shown(tab) == "06:47"
}

test "a tray that came on time has no stall" {
  tab = open_tab("/")
  tab.click("Trays for Guildhall")
  expect tab.count(css(".tray-button")) == 13 and tab.is_visible("Stalled here")
  tab.click(css(".tray-button", showing: "02-03"))
  expect tab.texts(css(".history time")) == ["04:44", "04:56", "05:30", "06:10", "06:18"]
  expect tab.is_visible("Waiting for its van to leave.") and not tab.is_visible("Stalled here")
}
