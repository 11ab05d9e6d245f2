import test_tabs { css, open_tab }

with test_tabs

test "each morning's button is named for its weekday and its trouble" {
  tab = open_tab("/")
  for name in [
    "Monday: Flat tire", "Tuesday: Sorter jam", "Wednesday: Nearly there", "Thursday: Stray cage",
    "Friday: Snow", "Saturday: Short-handed",
  ] {
    tab.click(name)
    expect tab.attribute(name, "aria-pressed") == "true"
  }
}

test "on a phone, the mornings' labels line up in two rows of three" {
  tab = open_tab("/")
  for width in [320, 390, 599] {
    tab.resize(width, 800)
    labels = tab.bounding_boxes(css(".mornings small"))
    for line in labels.chunks(3) { expect line.all(label => label.y == line[0].y) }
    lefts = labels.map(label => label.x)
    expect lefts[..3] == lefts[3..] and not tab.overflows_horizontally(css(".mornings"))
  }
}
