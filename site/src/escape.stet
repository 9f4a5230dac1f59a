// Hears the Escape that cancels something. Each screen says what that is, where it draws this.
import browser

// While there's something that it `can_cancel`, one press does that and nothing else, wherever the
// pointer and the focus are. An open dialog or menu takes the press first.
pub view EscapeCancels(can_cancel: fn() -> Bool, on.cancel) {
  // A tooltip keeps Escape from the page's elements, so this hears it at the window, on its way
  // down.
  task hear_escape {
    window.on_keydown(press => if press.key == "Escape" { escape(press) }, capture: true)
  }

  fn escape(press: KeyboardEvent) {
    if not can_cancel() { return }
    if document.query_selector("dialog[open], [role=menu]") is not none { return }
    press.stop_propagation()
    on.cancel()
  }
}
