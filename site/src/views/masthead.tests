import test_tabs { css, open_tab }

with test_tabs

test "on a phone, the mornings' labels line up in two rows of three" {
  tab = open_tab("/")
  for width in [320, 390, 599] {
    tab.resize(width, 800)
    labels = tab.bounding_boxes(css(".mornings small"))
    for line in labels.chunks(3) { expect line.all(label => label.y == line[0].y) }
    lefts = labels.map(label => label.x)
    expect lefts[..3] == lefts[3..] and not tab.overflows_horizontally(css(".mornings"))
  }
}
