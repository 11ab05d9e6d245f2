import test_tabs { css, open_tab }
import ../driving { drawn_spans, open_morning, row, scrub_to }
import ../rules/clock { at }

with test_tabs

test "the bulletin's shortfall is the sum of the rows that are short" {
  tab = open_tab("/")
  short = tab.texts(css(".route .short")).map(text => text.to_int() else panic("it's a count"))
  expect (short.size, short.sum()) == (30, 7761)
  expect tab.texts(css(".outlook"))
    == ["30 routes are short of 7,761 pieces. The last tray should be ready at 09:40."]
}

test "nothing gives a setback away before its news comes" {
  tab = open_tab("/")
  scrub_to(tab, at(7, 33))
  expect tab.texts(css(".bulletin p"))
    == ["Nothing has gone wrong yet.", "Every tray should make its van."]
  expect tab.texts(css(".arrival"))[3] == "07:55, on time"
  expect tab.count(css(".route .late-tray, .route .short")) == 0

  scrub_to(tab, at(7, 34))
  expect tab.has_text(css(".news"), "07:34 The last truck has a flat tire")
  expect tab.texts(css(".arrival"))[3] == "09:15, 1 h 20 min late"
  expect drawn_spans(tab, ".truck .late-haul") == ["07:55-09:15"]
}

test "a broken-down truck's arrival slips with each piece of news" {
  tab = open_morning("Wednesday")
  expect tab.texts(css(".arrival.late")) == ["08:38, 1 h 18 min late"]
  scrub_to(tab, at(9, 5))
  expect tab.texts(css(".arrival.late")) == ["09:53, 2 h 33 min late"]
}

test "a stray cage is told apart from a late truck" {
  tab = open_morning("Thursday")
  expect tab.texts(css(".arrival.late")) == ["09:25, one cage 2 h 15 min late"]
}

test "a projected return moves when the snow comes, and not before" {
  tab = open_morning("Friday")
  at_first = row(tab, 36, ".back")
  scrub_to(tab, at(10, 29))
  expect row(tab, 36, ".back") == at_first
  scrub_to(tab, at(10, 30))
  expect row(tab, 36, ".back") > at_first
}

test "trucks that are kept at the plant aren't drawn as on the road" {
  tab = open_morning("Tuesday")
  expect drawn_spans(tab, ".truck .haul") == ["05:30-06:10"]
}

test "the last tray is spoken of as past from the minute that it's ready" {
  tab = open_tab("/")
  for (minute, verb) in [(39, "should be"), (40, "was")] {
    scrub_to(tab, at(9, minute))
    expect tab.has_text(css(".outlook"), "The last tray {verb} ready at 09:40.")
  }
}

// The last vans are due out at 08:50.
test "once every real van has left, it says what they left without, whatever is held" {
  tab = open_tab("/")
  tab.click("Hold Guildhall")
  scrub_to(tab, at(8, 49))
  expect tab.has_text(css(".outlook"), "30 routes are short of 7,761 pieces.")
  for (hour, minute, verb) in [(8, 50, "should be"), (19, 0, "was")] {
    scrub_to(tab, at(hour, minute))
    expect tab.texts(css(".outlook"))
      == ["30 vans left without 7,761 pieces. The last tray {verb} ready at 09:40."]
  }
}

test "pieces that are still on a truck aren't said to be left behind" {
  tab = open_morning("Wednesday")
  scrub_to(tab, at(9, 6))
  expect tab.has_text(css(".outlook"), "18 vans left without 6,032 pieces.")
}
