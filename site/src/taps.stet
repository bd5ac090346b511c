// A mouse's click goes to what it pressed. A tap's goes to whatever is under the finger as it
// lifts, which may be a control that the tap itself brought up.
import browser

var began_on_canvas = false

// Keeps a tap on the canvas from pressing anything else. Preventing `touchend` would do too, but
// Chromium may then take a quick tap on a button for a double tap, and lose it.
pub fn keep_on(canvas: HTMLCanvasElement) {
  window.on_pointerdown(event => @began_on_canvas = is_on_canvas(event), capture: true)
  window.on_mousedown(event => stop_if_astray(event), capture: true)
  window.on_click(event => stop_if_astray(event), capture: true)

  // A browser hands a tap to a nearby button, unless what was tapped listens for clicks too.
  canvas.on_click(_ => {})
}

fn is_on_canvas(event: MouseEvent) -> Bool { event.target?.as<HTMLCanvasElement>() is not none }

fn stop_if_astray(event: MouseEvent) {
  is_by_key = event.detail == 0
  if not @began_on_canvas or is_on_canvas(event) or is_by_key { return }
  event.prevent_default()
  event.stop_propagation()

  // On the canvas, it would have taken the focus away.
  if document.active_element is some(focused) { focused.blur() }
}
