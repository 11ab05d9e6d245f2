// The page as it's used by someone who has only a keyboard.
import test_tabs { BrowserTab, css, open_tab }
import ./driving { open_morning, scrub_to }
import ./rules/clock { at }
import ./rules/town

with test_tabs

// Guildhall's last tray is ready at 09:32, so a step of the clock takes its Go button away.
test "when a button goes away, the focus stays in the same part of the page" {
  (time, part, button, key) = each(
    (at(9, 0), "#route-2", "Go now: Guildhall", "enter"),
    (at(9, 31), "#route-2", "Go now: Guildhall", "."),
    (at(8, 10), ".comparison", "Hold 30 short routes", "enter"),
    (at(9, 0), ".comparison", "Go to the decision at 08:10", "enter"),
    (at(19, 0), ".comparison", "Replay with those held", "enter"),
    (at(19, 0), ".comparison", "Replay with those held", ","),
  )
  tab = open_tab("/")
  if part == "#route-2" { tab.click("Hold Guildhall") }
  scrub_to(tab, time)
  tab.press_in(button, key)
  expect not tab.is_visible(button)
  expect tab.count(css("{part}:focus, {part} :focus")) == 1
}

// A second Enter has to decline, or a slip of the finger would still lose the holds.
test "after a question, the keyboard is where it was, or beside it if that's disabled" {
  (button, answer, focused) = each(
    ("Clear holds", "escape", "Clear holds"),
    ("Clear holds", "enter", "Clear holds"),
    ("Clear holds", "Clear", "Hold several"),
    ("Hold Guildhall", "escape", "Hold Guildhall"),
    ("Hold Guildhall", "enter", "Hold Guildhall"),
    ("Hold Guildhall", "Take back", "Hold Guildhall"),
  )
  tab = open_tab("/")
  tab.click("Hold Guildhall")
  scrub_to(tab, at(9, 0))
  tab.click("Go now: Guildhall")
  tab.press_in(button, "enter")
  declines = answer == "escape" or answer == "enter"
  if declines { tab.press(answer) } else { tab.press_in(answer, "enter") }
  expect tab.count(css("dialog")) == 0 and tab.is_focused(focused)
  expect tab.attribute("Hold Guildhall", "aria-pressed") == "{declines}"
}

test "in every layout, a row that has the focus is clear of what's pinned above it" {
  set_time_limit(120s)
  (width, height) = each((390, 700), (844, 390), (900, 700), (1366, 640))
  tab = open_tab("/")
  tab.resize(width, height)
  for route in reverse town.routes {
    if route.number % 3 != 0 { continue }
    tab.focus("Hold {route.name}")
    pinned = tab.bounding_box(css(".pinned"))
    expect tab.bounding_box(css(":focus")).y >= pinned.y + pinned.height
  }
}

fn lane_tips(tab: BrowserTab, route: Int) -> List<Text> {
  marks = "#route-{route} .lane > *"
  List
    .filled_by(tab.count(css(marks)), index => css("{marks}:nth-child({index + 1})"))
    .filter_map(mark => tab.attribute(mark, "data-tip"))
}

fn times_in(text: Str) -> List<Text> {
  words = text.replace(")", " ")
  words.split(' ').list().filter(word => word.size == 5 and word[2] == ':').map(word => "{word}")
}

// Wednesday's and Friday's forecasts are wrong at 08:10, so the record wouldn't match their lanes.
test "every time that a lane's tooltips give is in the route's dialog too" {
  set_time_limit(120s)
  (morning, time) = each(("Wednesday", at(8, 10)), ("Friday", at(8, 10)), ("Friday", at(19, 0)))
  tab = open_morning(morning)
  tab.click("Hold Glasshouses")
  scrub_to(tab, time)
  tips = lane_tips(tab, 28)
  expect tips.size >= 18

  tab.press_in("Trays for Glasshouses", "enter")
  for tip in tips {
    var part = ".route-dialog > :not(.timing, .halves)"
    if tip.starts_with("Tray") {
      tab.press_in(css(".tray-button", showing: tip[5..10]), "enter")
      part = ".history"
    }

    shown = tab.texts(css(part)).join(" ")
    expect not times_in(tip).is_empty()
    expect times_in(tip).filter(given => not shown.contains(given)) == []
  }
}
