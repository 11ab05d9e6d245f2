// A tooltip that's open says what a freshly opened one would, or else closes.
import test_tabs { BrowserTab, css, open_tab, role, wait }
import ../driving { open_morning, time_shown }

with test_tabs

fn tips(tab: BrowserTab) -> List<Text> { tab.texts(role(:tooltip)) }

// Presses Play, and rests the pointer on something until its tip has opened.
fn play_and_rest_on(tab: BrowserTab, target: Str) {
  tab.set_frame_rate(4)
  tab.click("Play")
  tab.hover(target)
  wait(500ms)
}

test "the tip on a trial line doesn't keep its old times while the clock plays" {
  set_time_limit(120s)
  tab = open_morning("Wednesday")
  tab.click("Hold College")
  play_and_rest_on(tab, css("#route-20 .trial-trip"))
  expect tips(tab) == ["Trial: out from 09:01 to 15:33"]
  wait(13500ms)
  expect time_shown(tab) >= "10:20"
  expect tips(tab).filter(tip => tip != "Trial: out from 11:01 to 17:33") == []
}

test "the tip on Hold doesn't hide that a press will now rewind" {
  set_time_limit(120s)
  rewinds = "It left at 08:42. Rewind to 08:10 and hold it."
  tab = open_tab("/")
  play_and_rest_on(tab, "Hold Guildhall")
  expect tips(tab) == ["Keep this van until all of its mail is ready."]
  wait(6500ms)
  expect time_shown(tab) >= "09:10" and tips(tab).filter(tip => tip != rewinds) == []
  tab.hover("Pause")
  tab.hover("Hold Guildhall")
  wait(500ms)
  expect tips(tab) == [rewinds]
}
