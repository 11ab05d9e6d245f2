// The second half of a double click lands on whatever the first has put under the pointer.
import test_tabs { BrowserTab, css, open_tab, wait }
import ../driving { time_shown }

with test_tabs

fn figure(route: Str, morning: Str) -> Text {
  css(`.stake[aria-label$="watch ` + "{route} on {morning}" + `"]`)
}

test "a double click on a figure opens its morning at the decision, with just that hold" {
  set_time_limit(120s)
  (route, morning) =
    each(("Guildhall", "Monday"), ("Guildhall", "Tuesday"), ("College", "Wednesday"))
  tab = open_tab("/")
  tab.click("Verdicts")
  tab.double_click(figure(route, morning))
  expect time_shown(tab) == "08:10" and tab.is_visible("1 route held")
  expect tab.has_text(css(".mornings [aria-pressed=true]"), morning)
  expect tab.attribute("Hold {route}", "aria-pressed") == "true"
}

// All that a user would see after taking some steps, and then clicking once or twice.
fn after_clicking(steps: [Text], target: Str, is_double: Bool) -> (Text, List<Text>) {
  tab = open_tab("/", browser: "{is_double}")
  for step in steps { tab.click(step) }
  wait(1s)
  if is_double { tab.double_click(target) } else { tab.click(target) }
  (tab.screen(), tab.texts(css(":focus")))
}

// Guildhall's figures lie over the lanes, the figures beside them and the side panel.
test "whatever is under something that goes away, a double click does just what one click does" {
  set_time_limit(120s)
  cases: List<(List<Text>, Text)> = [
    (["Verdicts"], figure("Guildhall", "Monday")),
    (["Verdicts"], figure("Guildhall", "Thursday")),
    (["Verdicts"], figure("Guildhall", "Friday")),
    (["Verdicts"], figure("Guildhall", "Saturday")),
    (
      ["Trays for Guildhall", "Cut-off at 09:20", "Close", "Verdicts"],
      figure("Guildhall", "Monday"),
    ),
    (["Trays for Guildhall", "Cut-off at 09:20", "Close", "Hold Guildhall"], "Keep mine"),
    (["Trays for College"], "Close"),
    (["Hold several"], "Short in Harbor (5)"),
  ]
  (steps, target) = cases[each(0..8)]
  expect after_clicking(steps, target, true) == after_clicking(steps, target, false)
}

test "a lane takes the very next click, double click or drag after a figure has opened it" {
  set_time_limit(120s)
  tab = open_tab("/")
  tab.click("Verdicts")
  tab.click(figure("Guildhall", "Monday"))
  lane = css("#route-2 .lane")
  hour = tab.bounding_box(lane).width / 14.0
  tab.point_at(lane, 7.0 * hour, 5.0)
  if each(true, false) { tab.double_click(lane) } else { tab.click(lane) }
  expect time_shown(tab) == "12:00"
  tab.pointer_down()
  tab.point_at(lane, 9.0 * hour, 5.0)
  tab.pointer_up()
  expect time_shown(tab) == "14:00"
}
