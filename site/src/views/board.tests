import test_tabs { css, open_tab }
import ../driving {
  drawn_spans, drawn_times, give_cutoff, open_morning, pick_morning, row, scrub_to, set_prices,
  worth_by_night,
}
import ../rules/clock { at }
import ../rules/mornings { week }
import ../rules/worth { Prices }

with test_tabs

test "a row shows its mail ready, its mail upstream and its projected return" {
  tab = open_tab("/")
  expect row(tab, 2, ".ready, .upstream, .back") == ["1,435", "503", "15:10"]
}

test "a row draws its streets, late trays and collections at their times" {
  tab = open_tab("/")
  expect drawn_spans(tab, "#route-2 .driving") == ["08:42-15:10"]
  expect drawn_spans(tab, "#route-2 .street")
    == ["08:48-09:51", "09:51-10:48", "10:48-11:45", "11:45-12:52", "12:52-13:59", "13:59-15:04"]
  expect drawn_times(tab, "#route-2 .late-tray") == ["09:20", "09:24", "09:32"]
  expect drawn_times(tab, "#route-2 .collected") == ["10:48", "12:52"]
  expect drawn_times(tab, ".districts .playhead") == ["08:10"]
}

test "overtime is drawn from the end of the shift, and only for a van that's out past it" {
  expect drawn_spans(open_tab("/"), ".route .overtime") == ["16:00-16:03"]
}

test "in a small window, Shift+Tab doesn't take the focus under the pinned clock" {
  tab = open_tab("/")
  tab.resize(844, 390)
  tab.focus("Hold World's End")
  for _ in 0..20 {
    tab.press("shift+tab")
    expect not tab.bounding_box(css(":focus")).overlaps(tab.bounding_box(css(".pinned")))
  }
}

test "a held route's row counts its trial van's mail beside the real one's" {
  tab = open_morning("Friday")
  tab.click("Hold College")
  expect row(tab, 20, ".held-ready") == row(tab, 20, ".ready")
  scrub_to(tab, at(8, 41))
  expect row(tab, 20, ".ready, .held-ready") == ["945", "945"]
  scrub_to(tab, at(9, 10))
  expect row(tab, 20, ".ready, .held-ready, .upstream") == ["894", "1,663", "441"]
  scrub_to(tab, at(9, 40))
  expect row(tab, 20, ".ready, .held-ready") == ["808", "2,046"]
  expect row(tab, 21, ".held-ready").is_empty()
  scrub_to(tab, at(19, 0))
  expect row(tab, 20, ".ready, .held-ready") == ["–", "–"]
}

test "the trial's figure follows an order to go, and isn't there before the hold" {
  tab = open_morning("Friday")
  tab.click("Hold College")
  scrub_to(tab, at(9, 10))
  tab.click("Go now: College")
  scrub_to(tab, at(9, 40))
  expect row(tab, 20, ".ready, .held-ready") == ["808", "1,557"]
  scrub_to(tab, at(8, 9))
  expect row(tab, 20, ".held-ready").is_empty()
}

test "in every layout, the heading says which figure is real, and which is the trial's" {
  tab = open_tab("/")
  tab.click("Hold Guildhall")
  expect tab.texts(css(".both-ready > *")) == ["Ready or aboard", "Real", "Trial"]
  for width in [320, 390, 800, 1366] {
    tab.resize(width, 800)
    for (word, part) in [("Real", ".ready"), ("Trial", ".held-ready")] {
      heading = tab.bounding_box(css(".both-ready > *", text: word))
      figure = tab.bounding_box(css("#route-2 {part}"))
      expect (heading.x, heading.width) == (figure.x, figure.width)
    }
  }
}

test "a short row advises its best time at the user's prices, which counts in no total" {
  tab = open_morning("Friday")
  expect row(tab, 22, ".advice, .cutoff, .held-back, .worth") == ["Best: go 09:24, +$49"]
  expect row(tab, 6, ".advice") == ["Best: go on time"] and row(tab, 17, ".advice").is_empty()
  expect tab.count(css(".route .trial-trip, .hold[aria-pressed=true]")) == 0
  tab.click("Hold Salt Pans")
  expect tab.is_visible("1 route held") and worth_by_night(tab) == "$0.00"
  set_prices(tab, Prices { missed_dollars: 0 })
  expect row(tab, 22, ".advice") == ["Best: go 09:29, +$63"]
  set_prices(tab, Prices { piece_cents: 0 })
  expect row(tab, 22, ".advice") == ["Best: go on time"]
}

test "a row has advice from the bad news until it's due out, or until the minute of its hold" {
  tab = open_tab("/")
  for (hour, minute, count) in [(7, 33, 0), (7, 34, 1), (8, 41, 1), (8, 42, 0)] {
    scrub_to(tab, at(hour, minute))
    expect row(tab, 2, ".advice").size == count
  }

  tab.click("Hold Guildhall")
  expect row(tab, 2, ".advice").is_empty()
  scrub_to(tab, at(8, 9))
  expect row(tab, 2, ".advice") == ["Best: go on time"]
}

// Tuesday's advice has the largest sums.
test "advice fits beside the real return, in every layout" {
  tab = open_morning("Tuesday")
  for width in [320, 800, 1366] {
    tab.resize(width, 800)
    expect not tab.overflows_horizontally(css(".advice"))
    expect not tab.bounding_box(css("#route-12 .advice"))
      .overlaps(tab.bounding_box(css("#route-12 .back")))
  }
}

test "a laptop shows 28 routes at once, and a larger one 35, even when they're held" {
  tab = open_tab("/")
  tab.click("Hold 30 short routes")
  for (width, height, fitting) in [(1366, 768, 28), (1440, 900, 35)] {
    tab.resize(width, height)
    board = tab.bounding_box(css(".board"))
    rows = tab.bounding_boxes(css(".route"))
    expect rows.count(box => box.y + box.height <= board.y + board.height) == fitting
  }
}

// Saturday has the largest figures, and Thursday the longest caption for a truck.
test "on a phone, nothing on the board overlaps or is cut off" {
  set_time_limit(120s)
  tab = open_morning(each("Thursday", "Saturday"))
  tab.click(css(".comparison .primary"))
  give_cutoff(tab, "Wharf Lofts", "09:48")
  scrub_to(tab, at(9, 10))
  for width in [320, 360, 390] {
    tab.resize(width, 800)
    boxes =
      tab.bounding_boxes(css(".board :is(.figure, .name, .hold, .send, .arrival), .route .lane"))
    for index, box in boxes {
      expect 0.0 <= box.x and box.x + box.width <= F64(width)
      expect boxes[..index].filter(other => other.overlaps(box)) == []
    }

    cells = tab.bounding_boxes(css(".route .name"))
    for index, name in tab.bounding_boxes(css(".route .name span")) {
      expect name.x + name.width <= cells[index].x + cells[index].width
    }

    for part in [".ready", ".held-ready", ".upstream", ".back", ".cutoff", ".held-back", ".worth"] {
      expect not tab.overflows_horizontally(css("#route-12 {part}"))
    }

    expect not tab.overflows_horizontally(css(".both-ready"))
    expect drawn_spans(tab, ".haul")[0] == "05:30-06:10"
    expect drawn_times(tab, ".districts .playhead") == ["09:10"]
  }
}

// Each has a background, to hide the lines, and would hide another label too.
test "where the lane is shortest, the labels above the routes keep clear of each other" {
  set_time_limit(120s)
  tab = open_tab("/")
  for width in [760, 1100] {
    tab.resize(width, 800)
    for morning in week {
      pick_morning(tab, morning.weekday)
      scrub_to(tab, at(10, 0))
      boxes = tab.bounding_boxes(css(".arrival, .pinned .rules span"))
      for index, box in boxes {
        expect boxes[..index].filter(other => other.overlaps(box)) == []
      }
    }
  }
}
