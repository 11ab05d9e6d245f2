// A tooltip that's open says what a freshly opened one would, or else closes.
import test_tabs { BrowserTab, css, open_tab, role, wait }
import ../driving { open_morning, scrub_to, time_shown }
import ../rules/clock { at }

with test_tabs

fn tips(tab: BrowserTab) -> List<Text> { tab.texts(role(:tooltip)) }

// Presses Play, and rests the pointer on something until its tip has opened.
fn play_and_rest_on(tab: BrowserTab, target: Str) {
  tab.set_frame_rate(4)
  tab.click("Play")
  tab.hover(target)
  wait(500ms)
}

test "the tip on a trial line doesn't keep its old times while the clock plays" {
  set_time_limit(120s)
  tab = open_morning("Wednesday")
  tab.click("Hold College")
  play_and_rest_on(tab, css("#route-20 .trial-trip"))
  expect tips(tab) == ["Trial: out from 09:01 to 15:33"]
  wait(13500ms)
  expect time_shown(tab) >= "10:20"
  expect tips(tab).filter(tip => tip != "Trial: out from 11:01 to 17:33") == []
}

test "the tip on Hold doesn't hide that a press will now rewind" {
  set_time_limit(120s)
  rewinds = "It left at 08:42. Rewind to 08:10 and hold it."
  tab = open_tab("/")
  play_and_rest_on(tab, "Hold Guildhall")
  expect tips(tab) == ["Keep this van until all of its mail is ready."]
  wait(6500ms)
  expect time_shown(tab) >= "09:10" and tips(tab).filter(tip => tip != rewinds) == []
  tab.hover("Pause")
  tab.hover("Hold Guildhall")
  wait(500ms)
  expect tips(tab) == [rewinds]
}

fn is_fresh(tab: BrowserTab, target: Str) -> Bool {
  words = if tab.count(target) == 0 { none } else { tab.attribute(target, "data-tip") }
  tips(tab).all(tip => words == tip)
}

// At 08:30, the news moves College's late trays and its trial, and Cider Mill is due out at 08:32.
test "whatever a tip is on, it says what its element does at every frame, or is closed" {
  set_time_limit(120s)
  (selector, has_focus) = each(
    ("#route-20 .trial-wait", false),
    ("#route-20 .trial-trip", false),
    ("#route-20 .late-tray[data-tip*='20-07']", false),
    ("#hold-26", false),
    ("#hold-26", true),
  )
  (tab, target) = (open_morning("Wednesday"), css(selector))
  tab.click("Hold College")
  scrub_to(tab, at(8, 20))
  tab.set_frame_rate(4)
  tab.press_in("Play", "enter")
  if has_focus { tab.focus(target) } else { tab.hover(target) }
  wait(500ms)
  [opened] = tips(tab) else panic("a tip is open")
  always(() => is_fresh(tab, target), () => wait(1500ms))
  expect tab.attribute(target, "data-tip") != opened
}

test "a tip doesn't outlast what another tab does, even if that's just before it opens" {
  set_time_limit(120s)
  (tab, other) = (open_tab("/"), open_tab("/"))
  tab.hover("Hold Guildhall")
  wait(each(100ms, 500ms))
  other.click("Hold Guildhall")
  wait(500ms)
  expect tab.attribute("Hold Guildhall", "aria-pressed") == "true"
  expect is_fresh(tab, "Hold Guildhall")
}

test "a tip whose words are still right stays open while others change" {
  set_time_limit(120s)
  tab = open_tab("/")
  play_and_rest_on(tab, "Hold Guildhall")
  wait(2s)
  expect time_shown(tab) >= "08:30"
  expect tips(tab) == ["Keep this van until all of its mail is ready."]
}
