import test_tabs { open_tab, role, wait }
import ./driving { other_prices, set_prices, time_shown }

with test_tabs

test "the keys move the clock as the help says" {
  tab = open_tab("/")
  for (key, time) in [
    ("l", "08:25"), (".", "08:26"), ("j", "08:11"), ("e", "19:00"), (",", "18:59"), ("d", "08:10"),
  ] {
    tab.press(key)
    expect time_shown(tab) == time
  }

  tab.press("k")
  expect tab.is_visible("Pause")
}

test "the help opens by its key or its button" {
  tab = open_tab("/")
  tab.press("?")
  expect tab.has_text(role(:dialog), "15¢ a piece, less $45 an hour of overtime and $40")
  tab.click("Close")
  expect tab.count(role(:dialog)) == 0
  tab.click("How it works")
  expect tab.has_text(role(:dialog), "Play or pause")
}

test "the help gives the user's prices" {
  tab = open_tab("/")
  set_prices(tab, other_prices)
  tab.click("How it works")
  expect tab.has_text(role(:dialog), "20¢ a piece, less $60 an hour of overtime and $5 a missed")
}

test "the keys leave the replay alone while it's out of sight" {
  tab = open_tab("/")
  tab.click("Verdicts")
  tab.press("k")
  wait(1s)
  tab.click("Replay")
  expect time_shown(tab) == "08:10"
}
