// The page's tooltips.
import browser
import widgets/floating
import widgets/tooltips

// The widget reads an element's words once, as its tip opens. So it's started afresh if they
// change.
pub view Tips() {
  var restarts = 0

  task watch_words {
    MutationObserver(changes => {
      if changes.any(change => has_open_tip(change.target)) { @restarts += 1 }
    }).observe(document, attribute_filter: ["data-tip"], subtree: true)
  }

  // A tip below a row's button would hide the next row's.
  <tooltips.Tooltips
    key={@restarts}
    placement={floating.Placement { side: :right, align: :center }}
    popup_class="tip"
  />
}

fn has_open_tip(node: Node) -> Bool {
  node.as<HTMLElement>() is some(element) and element.has_attribute("aria-describedby")
}
