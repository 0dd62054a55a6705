// The second half of a double click must do nothing that the keeper didn't mean. Stet drops it if
// another control has come under the pointer, and this file deals with the rest.
import browser

// Three things act only on a first click. Undo (log_buttons.stet) would otherwise take back the
// day's next entry too, and Strike out (ledger.stet) the entry that has slid up. A line of the
// round (stop.stet) would take the mark when it has only slid or come into view.
pub fn is_first_click(event: PointerEvent) -> Bool { event.click_count <= 1 }

// A click in a dialog, a menu or a toast usually closes it, and the second press could then move
// the focus or a slider behind. A click outside a dialog has the dialog itself for its target.
const closes_something = "dialog, :is(dialog, [role=menu], .toast) :is(button, button *)"

var drops_repeats = false

// This hears each press before anything in the frame does.
pub fn drop_stray_clicks(frame: HTMLElement) {
  frame.on_mousedown(event => begin(event), capture: true)
  frame.on_click(event => drop_if_repeat(event), capture: true)
}

fn begin(event: MouseEvent) {
  if event.detail <= 1 {
    @drops_repeats = event.target_element?.matches(closes_something) == true
  }

  drop_if_repeat(event)
}

fn drop_if_repeat(event: MouseEvent) {
  if event.detail > 1 and @drops_repeats {
    event.prevent_default()
    event.stop_propagation()
  }
}
