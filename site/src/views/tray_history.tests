// A route's trays, and the history of the one that's chosen.
import test_tabs { BrowserTab, css, open_tab, role, wait }
import ../driving { open_morning, scrub_dialog_to, scrub_to, time_shown }
import ../rules/clock { at, day_ends }
import ../rules/samples { load, route }

with test_tabs

fn open_tray(morning: Str, code: Str, name: Str = "Market Cross") -> BrowserTab {
  tab = open_morning(morning)
  tab.click("Trays for {name}")
  tab.click(css(".tray-button", showing: code))
  tab
}

test "a route opens on its latest tray, whose history shows where it has stalled" {
  tab = open_tab("/")
  tab.click("Trays for Guildhall")
  expect tab.texts(css(".tray-button[aria-pressed=true]"))
    == ["02-12 179 pieces On a truck stalled 15 min"]
  expect tab.texts(css(".history li")) == [
    "06:48 Plant sorter 12 min, usually 12 min",
    "07:00 Plant dock 15 min, usually 15 min",
    "07:15 On a truck Stalled here 55 min so far, usually 40 min 07:34: The last truck has a flat tire on the bypass. A fitter is on the way.",
  ]
}

// The valley truck breaks down at 07:12. Until then, it's due well before the last truck.
test "a route opens on the tray that's expected last, going by the news so far" {
  tab = open_morning("Wednesday")
  for (minute, code, truck) in [(11, "20-11", "last truck"), (12, "20-07", "valley truck")] {
    scrub_to(tab, at(7, minute))
    tab.click("Trays for College")
    expect tab.texts(css(".history h3")) == ["Tray {code}"] and tab.has_text(css(".history"), truck)
    tab.click("Close")
  }
}

test "a history follows the clock, on the real day and in the trial" {
  tab = open_tab("/")
  tab.click("Hold Guildhall")
  tab.click("Trays for Guildhall")
  scrub_dialog_to(tab, at(12, 19))
  expect tab.texts(css(".fate")) == [
    "Left behind. Its van went at 08:42.",
    "Trial: In the van since 09:32, with 89 of 179 delivered.",
  ]
  expect tab.has_text(css(".tray-button[aria-pressed=true]"), "Left behind")
  scrub_dialog_to(tab, at(12, 52))
  expect tab.texts(css(".fate"))[1] == "Trial: Delivered. The last doorstep scan was at 12:52."
  expect tab.texts(css(".collections p"))[0]
    == "County court (closes at 11:15): collection at 10:48. Trial: not collected by 11:15."

  scrub_dialog_to(tab, at(6, 47))
  expect tab.is_visible("It hasn't reached the plant yet.")
  tab.press("escape")
  expect tab.count(role(:dialog)) == 0 and time_shown(tab) == "06:47"
}

test "a tray that came on time has no stall" {
  tab = open_tab("/")
  tab.click("Trays for Guildhall")
  expect tab.count(css(".tray-button")) == 13 and tab.is_visible("Stalled here")
  tab.click(css(".tray-button", showing: "02-03"))
  expect tab.texts(css(".history time")) == ["04:44", "04:56", "05:30", "06:10", "06:18"]
  expect tab.is_visible("Waiting for its van to leave.") and not tab.is_visible("Stalled here")
}

const belt_news =
  "06:05: A belt has snapped on the plant's sorter. Three trucks can't leave until it's mended."

test "a tray whose truck waits for other trays gives the news of what held those up" {
  why = "Its truck had to wait for other trays. {belt_news}"
  tab = open_tray("Tuesday", "01-07")
  scrub_dialog_to(tab, at(6, 29))
  expect tab.count(css(".stall, .cause")) == 0
  scrub_dialog_to(tab, at(6, 30))
  expect tab.texts(css(".stall"))
    == ["06:00 Plant dock Stalled here 30 min so far, usually 25 min {why}"]
  scrub_dialog_to(tab, at(10, 0))
  expect tab.texts(css(".stall"))[0]
    == "06:00 Plant dock Stalled here 2 h 12 min, usually 25 min {why}"
}

test "a tray that met a setback itself gives just that one" {
  tuesday = open_tray("Tuesday", "01-11")
  scrub_dialog_to(tuesday, at(10, 0))
  expect tuesday.texts(css(".stall b, .cause")) == ["Plant sorter", belt_news]
  tuesday.click(css(".tray-button", showing: "01-01"))
  expect tuesday.count(css(".stall, .cause")) == 0

  saturday = open_tray("Saturday", "01-12")
  scrub_dialog_to(saturday, at(10, 0))
  expect saturday.texts(css(".stall b, .cause")) == [
    "Plant dock",
    "07:05: It's catalog day, three clerks are off sick, and now so is the last truck's driver.",
  ]
}

const chosen_stall = css(".tray-button[aria-pressed=true] .lost")

test "a tray that stalls twice has both places marked, and their sum on its button" {
  tab = open_tray("Saturday", "07-13", name: "Quayside")
  scrub_dialog_to(tab, at(8, 45))
  expect tab.texts(css(".stall b")) == ["Plant dock"]
  expect tab.texts(chosen_stall) == ["stalled 40 min"]
  scrub_dialog_to(tab, at(8, 46))
  expect tab.texts(css(".stall b")) == ["Plant dock", "Office sorting"]
  expect tab.texts(chosen_stall) == ["stalled 45 min"]
  scrub_dialog_to(tab, at(19, 0))
  expect tab.texts(chosen_stall) == ["stalled 1 h 35 min"]
  expect tab.texts(css(".stall b, .cause")) == [
    "Plant dock",
    "07:05: It's catalog day, three clerks are off sick, and now so is the last truck's driver.",
    "Office sorting",
    "06:00: It's catalog day, and three clerks are off sick. Their benches are at half speed.",
  ]
}

test "a tray that queued behind late trays says so, and names what made them late" {
  tab = open_tray("Tuesday", "01-07")
  scrub_dialog_to(tab, at(19, 0))
  expect tab.texts(chosen_stall) == ["stalled 2 h 11 min"]
  expect tab.texts(css(".stall b, .cause")) == [
    "Plant dock",
    "Its truck had to wait for other trays.",
    belt_news,
    "Office sorting",
    "It had to queue behind other late trays.",
    belt_news,
  ]
}

test "a tray that runs out of daylight says how much of it came back" {
  trip = trips.drive(route, load, at(12, 0), [])
  expect fate(load[2], trip, day_ends) == "Out of daylight. 225 came back at 18:10."
}

test "pieces that run out of daylight are in the van until it's back, and then brought back" {
  tab = open_morning("Friday")
  tab.click("Hold World's End")
  tab.click("Trays for World's End")
  tab.click(css(".tray-button", showing: "36-10"))
  for (minute, fate, in_a_van, brought_back) in [
    (41, "Trial: In the van since 09:11, with 47 of 48 delivered.", "2", "–"),
    (42, "Trial: Out of daylight. 1 came back at 18:42.", "–", "2"),
  ] {
    scrub_dialog_to(tab, at(18, minute))
    expect tab.texts(css(".fate.tried")) == [fate]
    expect tab.texts(css(".census tbody tr", showing: "In a van")) == ["In a van – {in_a_van}"]
    expect tab.texts(css(".census tbody tr", showing: "Brought back"))
      == ["Brought back – {brought_back}"]
  }
}

test "the clock's keys step through a tray's morning" {
  tab = open_tray("Monday", "01-10")
  for (key, time) in [
    ("l", "08:25"), (",", "08:24"), ("j", "08:09"), (".", "08:10"), ("e", "19:00"), ("d", "08:10"),
    ("k", "08:20"), ("k", "08:20"),
  ] {
    tab.press(key)
    wait(1080ms)
    expect time_shown(tab) == time and tab.texts(css(".history h3")) == ["Tray 01-10"]
  }
}
