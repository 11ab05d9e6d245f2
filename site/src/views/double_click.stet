// Once the first half of a double click has removed what it pressed, the rest would land on
// whatever is beneath. Stet only keeps that from controls, so it could still reach a lane or move
// the focus.
import browser

pub view DoubleClickGuard() {
  var first_pressed: browser.Element? = none

  fn note_if_first(press: MouseEvent) {
    if press.detail > 1 { return }
    @first_pressed = press.target?.as<browser.Element>()?.closest("button, dialog, [role=menuitem]")
  }

  fn drop_if_stray(press: MouseEvent) {
    if press.detail > 1 and @first_pressed is some(control) and not control.is_connected {
      press.prevent_default()
      press.stop_propagation()
    }
  }

  task listen {
    window.on_mousedown(press => note_if_first(press), capture: true)
    window.on_mousedown(press => drop_if_stray(press), capture: true)
    window.on_click(press => drop_if_stray(press), capture: true)
  }
}
