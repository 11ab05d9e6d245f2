import test_tabs { css, open_tab }

with test_tabs

test "the page opens on Monday, with every route on the board" {
  tab = open_tab("/")
  expect tab.attribute("Monday: Flat tire", "aria-pressed") == "true"
  expect tab.count(css(".route")) == 36
}
