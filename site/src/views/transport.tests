import test_tabs { becomes_true, css, open_tab, wait }
import ../driving { drawn_spans, pick_morning, row, scrub_to, time_shown }
import ../rules/clock { at }

with test_tabs

test "the clock plays at the chosen speed, and stays put when it's paused" {
  tab = open_tab("/")
  tab.click("Play")
  wait(1080ms)
  expect time_shown(tab) == "08:20"
  tab.type("Speed", "Slow")
  wait(1s)
  tab.click("Pause")
  wait(1s)
  expect time_shown(tab) == "08:22"
}

test "playing stops at the end of the day, and then starts again from dawn" {
  tab = open_tab("/")
  scrub_to(tab, at(18, 55))
  tab.click("Play")
  wait(2s)
  expect time_shown(tab) == "19:00"
  tab.click("Play")
  wait(280ms)
  expect time_shown(tab) == "05:02"
}

test "scrubbing pauses the clock, and moves the figures and the lines" {
  tab = open_tab("/")
  tab.click("Play")
  scrub_to(tab, at(9, 51))
  wait(1s)
  expect time_shown(tab) == "09:51"
  expect row(tab, 2, ".ready, .upstream") == ["1,189", "–"]
  expect drawn_spans(tab, "#route-2 .driving i") == ["08:42-09:51"]
}

test "each morning keeps its own clock" {
  tab = open_tab("/")
  tab.click("Skip to the end")
  pick_morning(tab, "Friday")
  expect time_shown(tab) == "08:10"
  pick_morning(tab, "Monday")
  expect time_shown(tab) == "19:00"
  tab.click("Back to the decision at 08:10")
  expect time_shown(tab) == "08:10"
}

test "dragging along a lane moves the clock until the button is let go" {
  tab = open_tab("/")
  lane = css("#route-2 .lane")
  hour = tab.bounding_box(lane).width / 14.0
  tab.point_at(lane, 7.0 * hour, 5.0)
  tab.pointer_down()
  expect time_shown(tab) == "12:00"
  tab.point_at(lane, -40.0, 5.0)
  tab.pointer_up()
  tab.point_at(lane, 9.0 * hour, 5.0)
  expect time_shown(tab) == "05:00"
}

test "a left click on a lane moves the clock, but a finger's tap or a right click doesn't" {
  tab = open_tab("/")
  lane = css("#route-2 .lane")
  tab.tap(lane)
  expect time_shown(tab) == "08:10"
  tab.right_click(lane)
  expect time_shown(tab) == "08:10"
  tab.click(lane)
  expect time_shown(tab) == "12:00"
}

test "the clock doesn't leap ahead when a hidden tab comes back" {
  tab = open_tab("/")
  tab.click("Play")
  wait(1080ms)
  expect time_shown(tab) == "08:20"
  tab.hide()
  wait(1m)
  tab.show()
  expect becomes_true(1s, () => time_shown(tab) != "08:20")
  expect "08:20" < time_shown(tab) <= "08:23"
}
