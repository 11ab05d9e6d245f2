import test_tabs { css, open_tab, role, wait }
import ./driving { other_prices, set_prices, time_shown }

with test_tabs

test "the keys move the clock as the help says" {
  tab = open_tab("/")
  for (key, time) in [
    ("l", "08:25"), (".", "08:26"), ("j", "08:11"), ("e", "19:00"), (",", "18:59"), ("d", "08:10"),
  ] {
    tab.press(key)
    expect time_shown(tab) == time
  }

  tab.press("k")
  expect tab.is_visible("Pause")
}

test "the help opens by its key or its button" {
  tab = open_tab("/")
  tab.press("?")
  expect tab.has_text(role(:dialog), "15¢ a piece, less $45 an hour of overtime and $40")
  tab.click("Close")
  expect tab.count(role(:dialog)) == 0
  tab.click("How it works")
  expect tab.has_text(role(:dialog), "Play or pause")
}

test "the help says that a real office is less sure when a setback will end" {
  tab = open_tab("/")
  tab.click("How it works")
  expect tab.has_text(
    role(:dialog),
    "knows when a setback will end as soon as it hears of it. A real office is less sure.",
  )
}

test "the help explains cut-offs and best times" {
  tab = open_tab("/")
  tab.click("How it works")
  expect tab.has_text(
    role(:dialog),
    "you can pick or type another time there, or press Ten more minutes.",
  )
  expect tab.has_text(role(:dialog), "The best time to leave is the one that should be worth most")
}

test "the help explains stalls, and orders that lie ahead after a rewind" {
  tab = open_tab("/")
  tab.click("How it works")
  expect tab.has_text(role(:dialog), "lost five minutes or more is marked as a stall")
  expect tab.has_text(role(:dialog), "you're asked first, and a yes forgets those later orders.")
}

test "the help gives the user's prices" {
  tab = open_tab("/")
  set_prices(tab, other_prices)
  tab.click("How it works")
  expect tab.has_text(role(:dialog), "20¢ a piece, less $60 an hour of overtime and $5 a missed")
}

test "the keys leave the replay alone while it's out of sight" {
  tab = open_tab("/")
  tab.click("Verdicts")
  tab.press("k")
  wait(1s)
  tab.click("Replay")
  expect time_shown(tab) == "08:10"
}

test "every key but the help's does the same in a route's dialog as on the board" {
  set_time_limit(120s)
  (board, route) = (open_tab("/"), open_tab("/"))
  route.click("Trays for Guildhall")
  place = each(
    ".history h3",
    "header button",
    ".play",
    ".scrubber input",
    ".tray-button[aria-pressed=true]",
  )
  target = css(".route-dialog {place}")
  if place == ".history h3" { route.click(target) } else { route.focus(target) }

  for command in all.filter(listed => listed.id != :help) {
    for tab in [board, route] { tab.press(command.keys) }
    expect time_shown(route) == time_shown(board)
    expect route.is_visible("Pause") == board.is_visible("Pause")
    expect route.texts(css(".history h3")) == ["Tray 02-12"]
  }

  route.press("?")
  expect route.count(css("dialog")) == 1
}
