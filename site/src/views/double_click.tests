// The second half of a double click lands on whatever the first has put under the pointer.
import test_tabs { BrowserTab, css, open_tab }
import ../driving { time_shown }

with test_tabs

fn figure(route: Str, morning: Str) -> Text {
  css(`.stake[aria-label$="watch ` + "{route} on {morning}" + `"]`)
}

test "a double click on a figure opens its morning at the decision, with just that hold" {
  set_time_limit(120s)
  (route, morning) =
    each(("Guildhall", "Monday"), ("Guildhall", "Tuesday"), ("College", "Wednesday"))
  tab = open_tab("/")
  tab.click("Verdicts")
  tab.double_click(figure(route, morning))
  expect time_shown(tab) == "08:10" and tab.is_visible("1 route held")
  expect tab.has_text(css(".mornings [aria-pressed=true]"), morning)
  expect tab.attribute("Hold {route}", "aria-pressed") == "true"
}
