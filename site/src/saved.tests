// Holds and prices are saved, shared by tabs, and read from older versions.
import test_tabs { css, open_tab }
import ./driving {
  give_cutoff, open_morning, other_prices, question, row, said, save_hold, scrub_dialog_to,
  scrub_to, time_shown, worth_by_night,
}
import ./rules/clock { at }
import ./rules/holds { Cutoff, Hold }

with test_tabs

// Sent at 09:20, it has 162 more pieces at 20¢, and misses two collections at $5.
test "holds, orders to go and prices outlast a reload" {
  tab = open_tab("/")
  driving.set_prices(tab, other_prices)
  tab.click("Hold Guildhall")
  scrub_to(tab, at(9, 20))
  tab.click("Go now: Guildhall")
  tab.reload()
  scrub_to(tab, at(9, 20))
  expect row(tab, 2, ".held-back, .worth") == ["15:56", "+$22"]
}

test "two tabs add to the same holds, each by its own clock" {
  (one, other) = (open_tab("/"), open_tab("/"))
  one.click("Hold Guildhall")
  scrub_to(one, at(9, 20))
  other.click("Hold Quayside")
  one.click("Go now: Guildhall")
  other.click("Hold College")
  expect (time_shown(one), time_shown(other)) == ("09:20", "08:10")
  expect one.is_visible("3 routes held") and other.is_visible("3 routes held")
  expect row(one, 2, ".held-back") == ["15:56"] and row(other, 2, ".held-back") == ["16:25"]
}

test "holds and prices still work when they can't be saved" {
  tab = open_tab("/")
  tab.set_storage_full(true)
  driving.set_prices(tab, other_prices)
  tab.click("Hold Guildhall")
  tab.click("Hold Quayside")
  expect tab.is_visible("2 routes held") and row(tab, 2, ".worth") == ["+$66"]
}

test "saved holds and prices are only used if the page could have made them" {
  (hold, saved_prices, is_valid) = each(
    (`{"decided":490,"sent":560}`, `{"overtime_dollars":60}`, true),
    (`{"decided":490,"cutoff":{"given":490,"time":560}}`, `{"overtime_dollars":60}`, true),
    (`{"decided":490,"sent":480}`, `{"overtime_dollars":61}`, false),
    (`{"decided":-1}`, `{"overtime_dollars":9000000000000000000}`, false),
    (`{"decided":490,"cutoff":{"given":480,"time":560}}`, `{`, false),
    (`{"decided":490,"cutoff":{"given":490,"time":721}}`, `{`, false),
    (`{"decided":490,"changes":[{"given":500,"time":560}]}`, `{`, false),
    (
      `{"decided":490,"cutoff":{"given":490,"time":560},"changes":[{"given":490,"time":570}]}`,
      `{`,
      false,
    ),
    (`{`, `{`, false),
  )
  tab = open_tab("/")
  tab.store(:local, "holds", `{"Monday":[[2,` + hold + `]]}`)
  tab.store(:local, "prices", saved_prices)
  tab.reload()
  tab.click("Hold Quayside")
  expect tab.is_visible(if is_valid { "2 routes held" } else { "1 route held" })
  expect tab.has_text(css(".prices"), if is_valid { "$60 an hour" } else { "$45 an hour" })
}

test "a cut-off is added to a hold that was saved without one, and reaches other tabs" {
  (one, other) = (open_tab("/"), open_tab("/"))
  one.store(:local, "holds", `{"Monday":[[2,{"decided":490}]]}`)
  one.reload()
  give_cutoff(one, "Guildhall", "920")
  one.reload()
  for tab in [one, other] {
    expect row(tab, 2, ".cutoff, .held-back") == ["09:20", "15:56"]
  }
}

test "a saved cut-off shows the time that it had at each minute, and questions give its last" {
  tab = open_morning("Wednesday")
  cutoffs: List<Cutoff> = [
    Cutoff { given: at(8, 10), time: at(9, 1) },
    Cutoff { given: at(8, 30), time: at(9, 36) },
    Cutoff { given: at(9, 5), time: at(10, 16) },
  ]
  save_hold(tab, "Wednesday", 20, Hold { decided: at(8, 10), cutoffs })
  for (now, time, back) in [
    (at(9, 5), "10:16", "16:48"),
    (at(9, 4), "09:36", "16:08"),
    (at(8, 30), "09:36", "16:08"),
  ] {
    scrub_to(tab, now)
    expect row(tab, 20, ".cutoff, .held-back") == [time, back]
  }

  scrub_to(tab, at(8, 29))
  expect row(tab, 20, ".cutoff") == ["09:01"]
  tab.click("Hold College")
  expect tab.is_visible("This also forgets your cut-off of 10:16.")
  tab.click("Keep mine")
  tab.click("Verdicts")
  tab.click(css(`.stake[aria-label$="watch College on Wednesday"]`))
  expect tab.has_text(css("dialog"), "You gave College a cut-off of 10:16.")
}

test "an older version's change, from after its van was cut off, only counts as an order ahead" {
  set_time_limit(120s)
  tab = open_morning("Wednesday")
  tab.store(
    :local,
    "holds",
    `{"Wednesday":[[20,{"decided":490,"cutoff":{"given":490,"time":530},"changes":[{"given":540,"time":616}]}]]}`,
  )
  scrub_to(tab, at(9, 6))
  tab.click("Trays for College")
  expect said(tab) == "The trial's van left at 08:50. Its cut-off is 08:50, given at 08:10."
  tab.press("escape")
  tab.click("Hold College")
  expect question(tab) == "This also forgets your cut-off of 08:50."
  tab.click("Keep mine")

  scrub_to(tab, at(8, 20))
  tab.click("Trays for College")
  tab.click("Ten more minutes")
  expect question(tab) == "A cut-off of 09:00 forgets your change to 10:16 (given at 09:00)."
  tab.click("Replace")

  // The late trays are expected in time for it, until the truck won't start at 08:30.
  expect tab.texts(css(".van .tried")) == ["Trial: out from 09:00 to 15:25."]
  scrub_dialog_to(tab, at(19, 0))
  expect tab.texts(css(".van .tried")) == ["Trial: out from 09:00 to 15:06."]
  expect worth_by_night(tab) == "$0.00"
}
