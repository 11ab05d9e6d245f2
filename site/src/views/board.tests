import test_tabs { css, open_tab }
import ../driving { drawn_spans, drawn_times, row }

with test_tabs

test "a row shows its mail ready, its mail upstream and its projected return" {
  tab = open_tab("/")
  expect row(tab, 2, ".ready, .upstream, .back") == ["1,435", "503", "15:10"]
}

test "a row draws its streets, late trays and collections at their times" {
  tab = open_tab("/")
  expect drawn_spans(tab, "#route-2 .driving") == ["08:42-15:10"]
  expect drawn_spans(tab, "#route-2 .street")
    == ["08:48-09:51", "09:51-10:48", "10:48-11:45", "11:45-12:52", "12:52-13:59", "13:59-15:04"]
  expect drawn_times(tab, "#route-2 .late-tray") == ["09:20", "09:24", "09:32"]
  expect drawn_times(tab, "#route-2 .collected") == ["10:48", "12:52"]
  expect drawn_times(tab, ".districts .playhead") == ["08:10"]
}

test "overtime is drawn from the end of the shift, and only for a van that's out past it" {
  expect drawn_spans(open_tab("/"), ".route .overtime") == ["16:00-16:03"]
}

test "in a small window, Shift+Tab doesn't take the focus under the pinned clock" {
  tab = open_tab("/")
  tab.resize(844, 390)
  tab.focus("Hold World's End")
  for _ in 0..20 {
    tab.press("shift+tab")
    expect not tab.bounding_box(css(":focus")).overlaps(tab.bounding_box(css(".pinned")))
  }
}
