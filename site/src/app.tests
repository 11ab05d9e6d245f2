// Holds the whole page to the brief's rules.
import test_tabs { BrowserTab, css, open_tab, wait }
import ./driving { number, open_morning, row, said, scrub_to, time_shown }
import ./rules/clock { at }

with test_tabs

const real_figures =
  ".route :is(.ready, .upstream, .back), .arrival, .bulletin, .census td:nth-child(2)"

fn open_with_holds(morning: Str, browser: Str = "held") -> BrowserTab {
  tab = open_morning(morning, browser: browser)
  tab.click(css(".comparison .primary"))
  tab
}

test "the page opens on Monday, with every route on the board" {
  tab = open_tab("/")
  expect tab.attribute("Monday: Flat tire", "aria-pressed") == "true"
  expect tab.count(css(".route")) == 36
}

test "the example in README.md has the figures that the page shows" {
  by_night = css(".score dd:nth-of-type(2)")
  tab = open_morning("Tuesday")
  expect time_shown(tab) == "08:10" and row(tab, 2, ".upstream, .back") == ["959", "14:36"]
  tab.click("Hold Guildhall")
  expect row(tab, 2, ".held-back") == ["16:33"]
  expect tab.texts(by_night) == ["+959", "+33m", "+2", "+$39.10"]
  tab.click("Trays for Guildhall")
  expect tab.texts(css(".when:has(.best)")) == ["09:09 Best"]
  tab.click("Cut-off at 09:09")
  expect said(tab) == "Its cut-off is 09:09, given at 08:10."
  tab.click("Close")
  tab.click("Skip to the end")
  expect row(tab, 2, ".held-back") == ["15:28"]
  expect tab.texts(by_night) == ["+485", "0m", "0", "+$72.75"]
}

test "playing, jumping and rewinding to a time all show the same figures" {
  set_time_limit(120s)
  morning = each("Wednesday", "Friday")
  player = open_with_holds(morning)
  player.set_frame_rate(5)
  player.type("Speed", "Fast")
  player.click("Play")
  wait(each(2s, 13s))
  player.click("Pause")
  played = player.texts(css(".clock, .bulletin, .board, .side"))
  reached = number(time_shown(player))
  expect 900 < reached < 1900

  jumper = open_with_holds(morning, browser: "jumper")
  for start in [5, 19] {
    scrub_to(jumper, at(start, 0))
    scrub_to(jumper, at(reached / 100, reached % 100))
    expect jumper.texts(css(".clock, .bulletin, .board, .side")) == played
  }
}

test "holds leave every figure of the recorded day as it was" {
  set_time_limit(120s)
  held = open_with_holds("Friday")
  plain = open_morning("Friday")
  for hour in [8, 9, 13, 17, 19] {
    scrub_to(held, at(hour, 0))
    scrub_to(plain, at(hour, 0))
    expect held.texts(css(real_figures)) == plain.texts(css(real_figures))
  }
}

test "before the decision, a trial shows no difference, even in its projections" {
  tab = open_with_holds("Tuesday")
  scrub_to(tab, at(8, 9))
  expect tab.texts(css(".score dd:not(.both)"))
    == ["0", "0", "0m", "0m", "0", "0", "$0.00", "$0.00"]
  expect tab.texts(css(".census td:nth-child(3)")) == tab.texts(css(".census td:nth-child(2)"))
}

test "the page stands up to random use" {
  set_time_limit(120s)
  open_tab("/").run_random_steps(60)
}

test "the replay fits a phone, a tablet and a small laptop" {
  tab = open_with_holds("Friday")
  for width in [390, 800, 1120] {
    tab.resize(width, 800)
    expect not tab.overflows_horizontally(css("html"))
      and not tab.overflows_horizontally(css(".board"))
  }
}
