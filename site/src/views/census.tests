import test_tabs { css, open_tab }
import ../driving { number, open_morning, scrub_to }
import ../rules/clock { at }

with test_tabs

test "held mail waits on its shelf in the trial, and ends up delivered" {
  tab = open_tab("/")
  tab.click("Hold Guildhall")
  scrub_to(tab, at(9, 0))
  expect tab.texts(css(".census tbody tr"))[2..5]
    == ["On a truck 7,761 7,761", "Office sorting – –", "Ready to go – 1,435"]
  tab.click("Skip to the end")
  expect tab.texts(css(".census tbody tr"))[6..]
    == ["Delivered 34,496 34,999", "Left behind 7,761 7,258", "Brought back – –"]
  expect tab.texts(css(".total > *")) == ["Of 42,257 that entered", "42,257", "42,257"]
}

test "both columns add up to what has entered, all through a day of snow" {
  tab = open_morning("Friday")
  tab.click(css(".comparison .primary"))
  for hour in 5..=19 {
    scrub_to(tab, at(hour, 0))
    entered = number(tab.texts(css(".total span"))[0])
    for column in [2, 3] {
      expect tab.texts(css(".census td:nth-child({column})")).sum(number) == entered
    }

    expect tab.texts(css(".route .upstream")).sum(number)
      == tab.texts(css(".census td:nth-child(2)"))[..4].sum(number)
  }
}

test "the bar shares out the real day's mail" {
  tab = open_tab("/")
  tab.click("Hold Guildhall")
  tab.click("Skip to the end")
  share =
    tab.bounding_box(css(".shares .at-left_behind")).width / tab.bounding_box(css(".shares")).width
  expect (share - 7761.0 / 42_257.0).abs() < 0.001
}

// Weir Gardens is held late, and College is sent early.
test "the rows add up to the trial's mail that's ready or in a van" {
  set_time_limit(120s)
  tab = open_morning(each("Wednesday", "Friday"))
  for name in ["College", "Tannery", "Glasshouses"] { tab.click("Hold {name}") }
  scrub_to(tab, at(8, 30))
  tab.click("Hold Weir Gardens")
  scrub_to(tab, at(9, 0))
  tab.click("Go now: College")
  for (hour, minute) in [(8, 9), (8, 29), (8, 59), (9, 0), (10, 45), (14, 0), (17, 30), (19, 0)] {
    scrub_to(tab, at(hour, minute))
    rows = tab.texts(css(".route .held-ready, .route:not(:has(.held-ready)) .ready"))
    expect rows.size == 36
    expect rows.sum(number) == tab.texts(css(".census td:nth-child(3)"))[4..6].sum(number)
  }
}
