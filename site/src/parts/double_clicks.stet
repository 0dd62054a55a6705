// A click in a dialog, a menu or a toast usually closes it, so the rest of a double click would
// fall on whatever was behind. Stet drops that click if it's on a control, but the press would
// still move the mark, the focus or a slider.
import browser

// A click outside a dialog has the dialog itself for its target.
const closes_something = "dialog, :is(dialog, [role=menu], .toast) :is(button, button *)"

var drops_repeats = false

// This hears each press before anything in the frame does.
pub fn drop_stray_clicks(frame: HTMLElement) {
  frame.on_mousedown(event => begin(event), capture: true)
  frame.on_click(event => drop_if_repeat(event), capture: true)
}

fn begin(event: MouseEvent) {
  if event.detail <= 1 {
    @drops_repeats = event.target_element?.matches(closes_something) == true
  }

  drop_if_repeat(event)
}

fn drop_if_repeat(event: MouseEvent) {
  if event.detail > 1 and @drops_repeats {
    event.prevent_default()
    event.stop_propagation()
  }
}
