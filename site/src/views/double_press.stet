// A double-click or double tap that changes her licenses does just what one click does. Stet drops
// the second half only if the browser counted it as one and it lands on another element.
import browser
import ../state/book

const longest_gap = 500ms
const most_pixels_apart = 24.0

data Press { click: browser.PointerEvent, at: MonotonicTime, saves_before: Int }

pub view DoublePressGuard() {
  var latest: Press? = none

  // These capture, so they come before every button's handler, in a dialog or a message too.
  task listen {
    window.on_mousedown(event => _ = drop_second_half(event), capture: true)
    window.on_click(click => hear(click), capture: true)
  }

  fn hear(click: browser.PointerEvent) {
    if drop_second_half(click) { return }
    @latest = Press { click, at: Clock.monotonic(), saves_before: book.saves }
  }

  fn drop_second_half(event: MouseEvent) -> Bool {
    first = @latest else return false
    if book.saves == first.saves_before or not repeats(event, first) { return false }
    event.prevent_default()
    event.stop_propagation()
    true
  }
}

// `detail` counts the clicks in a row, at her own double-click speed. It's 0 for a key.
fn repeats(event: MouseEvent, first: Press) -> Bool {
  if event.detail == 0 or first.click.detail == 0 { return false }
  if event.detail > 1 { return true }
  Clock.monotonic() - first.at <= longest_gap
    and (event.client_x - first.click.client_x).abs() <= most_pixels_apart
    and (event.client_y - first.click.client_y).abs() <= most_pixels_apart
}
