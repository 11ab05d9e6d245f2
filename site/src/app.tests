// Holds the whole page to the brief's rules.
import test_tabs { BrowserTab, css, open_tab, wait }
import ./driving { number, open_morning, other_prices, row, scrub_to, set_prices, time_shown }
import ./rules/clock { at }

with test_tabs

const real_figures =
  ".route :is(.ready, .upstream, .back), .arrival, .bulletin, .census td:nth-child(2)"

fn open_with_holds(morning: Str, browser: Str = "held") -> BrowserTab {
  tab = open_morning(morning, browser: browser)
  tab.click(css(".comparison .primary"))
  tab
}

test "the page opens on Monday, with every route on the board" {
  tab = open_tab("/")
  expect tab.attribute("Monday: Flat tire", "aria-pressed") == "true"
  expect tab.count(css(".route")) == 36
}

test "playing, jumping and rewinding to a time all show the same figures" {
  set_time_limit(120s)
  morning = each("Wednesday", "Friday")
  player = open_with_holds(morning)
  player.set_frame_rate(5)
  player.type("Speed", "Fast")
  player.click("Play")
  wait(each(2s, 13s))
  player.click("Pause")
  played = player.texts(css(".clock, .bulletin, .board, .side"))
  reached = number(time_shown(player))
  expect 900 < reached < 1900

  jumper = open_with_holds(morning, browser: "jumper")
  for start in [5, 19] {
    scrub_to(jumper, at(start, 0))
    scrub_to(jumper, at(reached / 100, reached % 100))
    expect jumper.texts(css(".clock, .bulletin, .board, .side")) == played
  }
}

test "holds leave every figure of the recorded day as it was" {
  set_time_limit(120s)
  held = open_with_holds("Friday")
  plain = open_morning("Friday")
  for hour in [8, 9, 13, 17, 19] {
    scrub_to(held, at(hour, 0))
    scrub_to(plain, at(hour, 0))
    expect held.texts(css(real_figures)) == plain.texts(css(real_figures))
  }
}

test "before the decision, a trial shows no difference, even in its projections" {
  tab = open_with_holds("Tuesday")
  scrub_to(tab, at(8, 9))
  expect tab.texts(css(".score dd:not(.both)"))
    == ["0", "0", "0m", "0m", "0", "0", "$0.00", "$0.00"]
  expect tab.texts(css(".census td:nth-child(3)")) == tab.texts(css(".census td:nth-child(2)"))
}

// Sent at 09:20, it has 162 more pieces at 20¢, and misses two collections at $5.
test "holds, orders to go and prices outlast a reload" {
  tab = open_tab("/")
  set_prices(tab, other_prices)
  tab.click("Hold Guildhall")
  scrub_to(tab, at(9, 20))
  tab.click("Go now: Guildhall")
  tab.reload()
  scrub_to(tab, at(9, 20))
  expect row(tab, 2, ".held-back, .worth") == ["15:56", "+$22"]
}

test "two tabs add to the same holds, each by its own clock" {
  (one, other) = (open_tab("/"), open_tab("/"))
  one.click("Hold Guildhall")
  scrub_to(one, at(9, 20))
  other.click("Hold Quayside")
  one.click("Go now: Guildhall")
  other.click("Hold College")
  expect (time_shown(one), time_shown(other)) == ("09:20", "08:10")
  expect one.is_visible("3 routes held") and other.is_visible("3 routes held")
  expect row(one, 2, ".held-back") == ["15:56"] and row(other, 2, ".held-back") == ["16:25"]
}

test "saved holds and prices are only used if the page could have made them" {
  (hold, prices, is_valid) = each(
    (`{"decided":490,"sent":560}`, `{"overtime_dollars":60}`, true),
    (`{"decided":490,"cutoff":{"given":490,"time":560}}`, `{"overtime_dollars":60}`, true),
    (`{"decided":490,"sent":480}`, `{"overtime_dollars":61}`, false),
    (`{"decided":-1}`, `{"overtime_dollars":9000000000000000000}`, false),
    (`{"decided":490,"cutoff":{"given":480,"time":560}}`, `{`, false),
    (`{"decided":490,"cutoff":{"given":490,"time":721}}`, `{`, false),
    (`{"decided":490,"changes":[{"given":500,"time":560}]}`, `{`, false),
    (
      `{"decided":490,"cutoff":{"given":490,"time":560},"changes":[{"given":490,"time":570}]}`,
      `{`,
      false,
    ),
    (`{`, `{`, false),
  )
  tab = open_tab("/")
  tab.store(:local, "holds", `{"Monday":[[2,` + hold + `]]}`)
  tab.store(:local, "prices", prices)
  tab.reload()
  tab.click("Hold Quayside")
  expect tab.is_visible(if is_valid { "2 routes held" } else { "1 route held" })
  expect tab.has_text(css(".prices"), if is_valid { "$60 an hour" } else { "$45 an hour" })
}

test "holds and prices still work when they can't be saved" {
  tab = open_tab("/")
  tab.set_storage_full(true)
  set_prices(tab, other_prices)
  tab.click("Hold Guildhall")
  tab.click("Hold Quayside")
  expect tab.is_visible("2 routes held") and row(tab, 2, ".worth") == ["+$66"]
}

test "the page stands up to random use" {
  set_time_limit(120s)
  open_tab("/").run_random_steps(60)
}

test "the replay fits a phone, a tablet and a small laptop" {
  tab = open_with_holds("Friday")
  for width in [390, 800, 1120] {
    tab.resize(width, 800)
    expect not tab.overflows_horizontally(css("html"))
      and not tab.overflows_horizontally(css(".board"))
  }
}
