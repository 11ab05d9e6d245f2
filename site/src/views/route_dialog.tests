// What a route's dialog says of its van and its collections.
import test_tabs { css, open_tab, role }
import ../driving { give_cutoff, open_morning, scrub_dialog_to, scrub_to }
import ../rules/clock { at }

with test_tabs

// The snow reaches the Orchards at 10:30.
test "a route's collections only go wrong once the bad news has come" {
  tab = open_morning("Friday")
  tab.click("Hold Glasshouses")
  tab.click("Trays for Glasshouses")
  for (hour, minute) in [(8, 10), (10, 29)] {
    scrub_dialog_to(tab, at(hour, minute))
    expect tab.texts(css(".collections p"))
      == ["Bulb nursery (closes at 14:45): collection at 13:58. Trial: collection at 14:22."]
  }

  scrub_dialog_to(tab, at(10, 30))
  expect tab.texts(css(".collections p"))
    == ["Bulb nursery (closes at 14:45): not collected by 14:45. Trial: not collected by 14:45."]
}

test "a collection gives its closing time, in the dialog and on the lane" {
  seeds = "Seed catalog (closes at 12:30): collection at 11:49"
  tab = open_morning("Friday")
  expect tab.count(css("#route-22 .collected[data-tip='{seeds}']")) == 1
  tab.click("Trays for Trade Park")
  expect tab.texts(css(".collections p"))[0] == "{seeds}."
}

// Sent at 10:00, it's back at 17:22, which is 42 minutes after its last street.
test "so does one that misses the evening truck" {
  tab = open_morning("Wednesday")
  give_cutoff(tab, "World's End", "10:00")
  tab.click("Skip to the end")
  tab.click("Trays for World's End")
  expect tab.texts(css(".collections span")) == [
    "The Last Inn (closes at 17:00): collection at 15:10.",
    "Trial: collected at 16:40, but too late for the evening truck.",
  ]
}

test "a route's dialog says nothing of the trial until the minute of the decision" {
  tab = open_tab("/")
  tab.click("Hold Guildhall")
  tab.click("Trays for Guildhall")
  tab.click(css(".tray-button", showing: "02-01"))
  for minute in [0, 9] {
    scrub_dialog_to(tab, at(8, minute))
    expect tab.texts(css(".fate")) == ["Waiting for its van to leave."]
    expect not tab.has_text(role(:dialog), "Trial:")
  }

  scrub_dialog_to(tab, at(8, 10))
  expect tab.texts(css(".tried")) == [
    "Trial: not collected by 11:15.",
    "Trial: not collected by 13:30.",
    "Trial: Waiting for its van to leave.",
    "Trial: out from 09:32 to 16:25.",
  ]
}

// Sent at 09:00, it has no more mail than the real van, and is 18 minutes behind it.
test "a route's collections don't count on an order to go that hasn't been given yet" {
  tab = open_tab("/")
  tab.click("Hold Guildhall")
  scrub_to(tab, at(9, 0))
  tab.click("Go now: Guildhall")
  tab.click("Trays for Guildhall")
  expect tab.texts(css(".collections .tried"))
    == ["Trial: collection at 11:06.", "Trial: collection at 13:10."]
  scrub_dialog_to(tab, at(8, 59))
  expect tab.texts(css(".collections .tried"))
    == ["Trial: not collected by 11:15.", "Trial: not collected by 13:30."]
}

test "a route's dialog says when its tray should be ready, and when its vans should be where" {
  tab = open_tab("/")
  tab.click("Hold Guildhall")
  tab.click("Trays for Guildhall")
  expect tab.texts(css(".history .expected")) == ["It should be ready at 09:32."]
  expect tab.texts(css(".van p")) == [
    "Out from 08:42 to 15:10. Trial: out from 09:32 to 16:25.",
    "Doorstep scans on the real day: Chapel Street from 08:48, Juniper Road from 09:51, "
      + "Quill Lane from 10:48, Yew Terrace from 11:45, Gorse Way from 12:52, Bell Close from 13:59.",
  ]
  scrub_dialog_to(tab, at(9, 32))
  expect tab.count(css(".history .expected")) == 0
}
