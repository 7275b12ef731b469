// A tap that opens or closes a dialog puts something new under the finger. This keeps the second
// half of a double tap from reaching it.
import browser

// A second press comes within this many milliseconds of the first one's release, and this many
// pixels of it.
const longest_gap = 400.0
const widest_gap = 50.0

var dialogs_at_press = 0
var last_release: browser.PointerEvent? = none
var is_ignoring = false

// These hear each event before any control does.
task listen {
  window.on_pointerdown(event => begin(event), capture: true)
  window.on_pointerup(event => if not @is_ignoring { @last_release = event }, capture: true)

  // The browser's own slider goes by touches.
  window.on_touchstart(event => keep_out(event), capture: true, passive: false)

  // A click with no count comes from a key or a screen reader.
  window.on_click(event => if event.detail > 0 { keep_out(event) }, capture: true)
}

fn begin(press: browser.PointerEvent) {
  dialogs = document.query_selector_all("dialog[open]").size
  @is_ignoring = dialogs != @dialogs_at_press and follows_closely(press)
  if not @is_ignoring { @dialogs_at_press = dialogs }
  keep_out(press)
}

// It goes by when each happened, since the page may have been busy making a box in between.
fn follows_closely(press: browser.PointerEvent) -> Bool {
  release = @last_release else return false
  press.time_stamp - release.time_stamp < longest_gap
    and (press.client_x - release.client_x).hypot(press.client_y - release.client_y) < widest_gap
}

fn keep_out(event: Event) {
  if not @is_ignoring { return }
  event.prevent_default()
  event.stop_immediate_propagation()
}
