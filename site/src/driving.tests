// Helpers for the page tests.
//
// Many of those follow route 2, Guildhall, on Monday, which is worked out by hand here. Its van is
// due out at 08:42 and drives 6 minutes each way. A street takes 50 minutes, and 1 more for each 20
// pieces. Its three late trays are ready at 09:20, 09:24 and 09:32.
//
//   Street          1      2      3      4      5      6      Back
//   Pieces in time  246    121    133    321    323    291    (1,435)
//   Pieces late     0      162    179    162    0      0      (503)
//   Done, really    09:51  10:48  11:45  12:52  13:59  15:04  15:10
//   Done, if held   10:41  11:46  12:52  14:07  15:14  16:19  16:25
//
// Its collections are after street 2, by 11:15, and after street 4, by 13:30.
import json
import test_tabs { BrowserTab, css, open_tab, role }
import ./rules/clock { Minute, at, time_text }
import ./rules/holds { Cutoff, Hold, Holds }
import ./rules/worth { Prices }

// These move the clock by the board's slider, and by the one in a route's dialog.
pub fn scrub_to(tab: BrowserTab, time: Minute) { tab.type("Time of day", "{time}") }

pub fn scrub_dialog_to(tab: BrowserTab, time: Minute) { tab.type("Time in this history", "{time}") }

pub fn pick_morning(tab: BrowserTab, weekday: Str) {
  tab.click(css(".mornings button", showing: weekday))
}

pub fn open_morning(weekday: Str, browser: Str = "tab") -> BrowserTab {
  tab = open_tab("/", browser: browser)
  pick_morning(tab, weekday)
  tab
}

// Types a cut-off into the dialog that's open.
pub fn enter_cutoff(tab: BrowserTab, time: Str) {
  tab.type(css(".cutoff-form input"), time)
  tab.press_in(css(".cutoff-form input"), "enter")
}

pub fn give_cutoff(tab: BrowserTab, route: Str, time: Str) {
  tab.click("Trays for {route}")
  enter_cutoff(tab, time)
  tab.press("escape")
}

// Gives a cut-off at 08:10, and opens the route's dialog at `now`.
pub fn open_with_cutoff(morning: Str, route: Str, time: Str, now: Minute) -> BrowserTab {
  tab = open_morning(morning)
  tab.click("Trays for {route}")
  enter_cutoff(tab, time)
  scrub_dialog_to(tab, now)
  tab
}

// Guildhall is held on Tuesday and sent at 08:45, and the clock is back at 08:10.
pub fn sent_and_rewound() -> BrowserTab {
  tab = open_morning("Tuesday")
  tab.click("Hold Guildhall")
  scrub_to(tab, at(8, 45))
  tab.click("Go now: Guildhall")
  scrub_to(tab, at(8, 10))
  tab
}

// What a route's dialog says of its van and its cut-off, and then of any refusal.
pub fn said(tab: BrowserTab) -> Text {
  "{tab.texts(css(".order [role=status]")).join(" ")} {refusal(tab)}".trim()
}

// These two are empty if nothing has been refused, or asked.
pub fn refusal(tab: BrowserTab) -> Text { tab.texts(css(".refusal")).join(" ") }

pub fn question(tab: BrowserTab) -> Text { tab.texts(css(".confirm p")).join(" ") }

// A hold that was made as the morning opened, at 08:10, along with any cut-off.
pub fn opening_hold(sent: Minute? = none, cutoff: Minute? = none) -> Hold {
  cutoffs = [cutoff].filter_map(time => Cutoff { given: at(8, 10), time: try time })
  Hold { decided: at(8, 10), sent, cutoffs }
}

// These save over all of the week's holds, as another tab might. A tab that's frozen doesn't hear.
pub fn save_hold(tab: BrowserTab, weekday: Str, route: Int, hold: Hold?, is_heard: Bool = true) {
  var held: Holds = Map()
  if hold is some(made) { held[route] = made }
  save_holds(tab, weekday, held, is_heard: is_heard)
}

pub fn save_holds(tab: BrowserTab, weekday: Str, held: Holds, is_heard: Bool = true) {
  var filed = Map<Text, Holds>()
  filed[weekday] = held
  tab.store(:local, "holds", json.encode(filed), is_heard: is_heard)
}

pub fn worth_by_night(tab: BrowserTab) -> Text { tab.texts(css(".net dd"))[1] }

// Sets the prices under Verdicts, and goes back to the replay.
pub fn set_prices(tab: BrowserTab, prices: Prices) {
  tab.click("Verdicts")
  tab.type("A piece delivered today", "{prices.piece_cents}")
  tab.type("An hour of overtime", "{prices.overtime_dollars}")
  tab.type("A missed collection", "{prices.missed_dollars}")
  tab.click("Replay")
}

// Guildhall's hold loses at the usual prices, but at these it gains $100.60 and costs $35.
pub const other_prices = Prices { piece_cents: 20, overtime_dollars: 60, missed_dollars: 5 }

pub fn time_shown(tab: BrowserTab) -> Text { tab.texts(role(:timer))[0] }

// Reads the digits and the sign of a figure, so that "−$1,234.50" is -123450.
pub fn number(text: Str) -> Int {
  digits = text.bytes.filter(byte => byte.is_digit()).utf8_lossy()
  size = digits.to_int() else 0
  if text.starts_with("−") { -size } else { size }
}

// Returns the text of some parts of a route's row.
pub fn row(tab: BrowserTab, route: Int, parts: Str) -> List<Text> {
  tab.texts(css("#route-{route} :is({parts})"))
}

// These read what's drawn back off the screen, as times on the board's clock.
pub fn drawn_spans(tab: BrowserTab, selector: Str) -> List<Text> {
  boxes = tab.bounding_boxes(css(selector))
  boxes.map(box => "{time_under(tab, box.x)}-{time_under(tab, box.x + box.width)}")
}

pub fn drawn_times(tab: BrowserTab, selector: Str) -> List<Text> {
  tab.bounding_boxes(css(selector)).map(box => time_under(tab, box.x + box.width / 2.0))
}

fn time_under(tab: BrowserTab, x: F64) -> Text {
  [six, eighteen] = ["06", "18"].map(hour => {
    label = tab.bounding_box(css(".board .hour", text: hour))
    label.x + label.width / 2.0
  }) else panic("there are two labels")

  time_text((360.0 + 720.0 * (x - six) / (eighteen - six)).round().to_int_clamped(0, 1440))
}
