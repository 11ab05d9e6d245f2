import test_tabs { BrowserTab, css, open_tab }
import ../driving { open_morning, other_prices, scrub_to, set_prices }
import ../rules/clock { at }

with test_tabs

// Reads the end of a line back as minutes past 05:00, and a height above the line for $0.
fn end_of(tab: BrowserTab, line: Str) -> (F64, F64) {
  zero = tab.attribute(css(".zero"), "y1")?.to_float() else panic("it's a number")
  drawn = tab.attribute(css(line), "points") else panic("it has points")
  figures = drawn.replace(" ", ",").split(',').list().filter_map(part => part.to_float())
  ((figures[figures.size - 2] - 4.0) * 3.0, zero - figures[figures.size - 1])
}

test "the chart draws gain and cost to one scale, up to now and as projected" {
  tab = open_tab("/")
  tab.click("Hold Guildhall")
  scrub_to(tab, at(12, 52))
  expect tab.texts(css("figcaption span")) == ["Pieces $3", "Overtime and collections $40"]

  a_dollar = end_of(tab, ".projected .loss").1 / 98.75
  for (line, minutes, worth) in [
    (".so-far .gain", 472.0, 3.0), (".so-far .loss", 472.0, 40.0),
    (".projected .gain", 840.0, 75.45),
  ] {
    (time, height) = end_of(tab, line)
    expect (time - minutes).abs() < 0.5 and (height / a_dollar - worth).abs() < 0.5
  }
}

test "the projected lines only cross over once the bad news has come" {
  tab = open_morning("Wednesday")
  tab.click(css(".comparison .primary"))
  expect end_of(tab, ".projected .gain").1 > end_of(tab, ".projected .loss").1
  scrub_to(tab, at(9, 45))
  expect end_of(tab, ".projected .gain").1 < end_of(tab, ".projected .loss").1
}

test "the projected lines are flat until there's news of anything to wait for" {
  tab = open_tab("/")
  scrub_to(tab, at(7, 33))
  tab.click("Hold Guildhall")
  for line in [".projected .gain", ".projected .loss"] { expect end_of(tab, line).1 == 0.0 }
  scrub_to(tab, at(7, 34))
  for line in [".projected .gain", ".projected .loss"] { expect end_of(tab, line).1 > 0.0 }
}

test "the chart is drawn at the user's prices" {
  tab = open_tab("/")
  set_prices(tab, other_prices)
  tab.click("Hold Guildhall")
  scrub_to(tab, at(12, 52))
  expect tab.texts(css("figcaption span")) == ["Pieces $4", "Overtime and collections $5"]
  a_dollar = end_of(tab, ".projected .loss").1 / 35.0
  expect (end_of(tab, ".projected .gain").1 / a_dollar - 100.6).abs() < 0.5
}

test "with no more news, the day follows its projected lines at each quarter of an hour" {
  tab = open_tab("/")
  tab.click("Hold Guildhall")
  line = each(".gain", ".loss")
  projected = corners(tab, ".projected {line}")
  for (hour, minute) in [(9, 45), (12, 45), (14, 30), (16, 15)] {
    scrub_to(tab, at(hour, minute))
    expect corners(tab, ".so-far {line}").last() is some(reached) and projected.has(reached)
  }
}

fn corners(tab: BrowserTab, line: Str) -> List<Text> {
  drawn = tab.attribute(css(line), "points") else panic("it has points")
  drawn.split(' ').list().map(corner => "{corner}")
}
