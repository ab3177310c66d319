// Drops the rest of a double click or tap, if its first half changed the scene or what's under the
// pointer. Stet does that for a button that takes another's place, but a slider would still move.
import browser
import ../draw/paint { at }
import ../rules/vector { Vector }
import ../state/playback { Scene }
import ../state/workshop

// A finger's second tap comes this soon after its first, and within this many pixels.
const tap_gap = 500ms
const tap_slack = 30.0

data Press { place: Vector, scene: Scene, control: Element? }

var first: Press? = none
var last_pressed_at = Clock.monotonic()

fn press_at(place: Vector) -> Press {
  control = document.element_from_point(place.x, place.y)?.closest("button, input, canvas")
  Press { place, scene: playback.scene, control }
}

// These listen on the way down from the window, and so come before every handler.
pub fn watch() {
  window.on_mousedown(event => hear_press(event), capture: true)
  window.on_click(event => if event.detail > 1 { drop_if_stray(event) }, capture: true)
  window.on_touchstart(event => hear_touch(event), capture: true, passive: false)
}

// A tap ends in one of these too, and a swipe doesn't.
fn hear_press(event: MouseEvent) {
  @last_pressed_at = Clock.monotonic()
  if event.detail > 1 { return drop_if_stray(event) }
  @first = press_at(at(event.client_x, event.client_y))
}

// A slider moves as soon as it's touched, which is before the browser has counted the taps.
fn hear_touch(event: TouchEvent) {
  press = @first else return
  [finger] = event.touches else return
  is_near = (at(finger.client_x, finger.client_y) - press.place).length() <= tap_slack
  if not is_near or Clock.monotonic() - @last_pressed_at > tap_gap { return }
  @last_pressed_at = Clock.monotonic()
  drop_if_stray(event)
}

fn drop_if_stray(event: Event) {
  press = @first else return
  if press_at(press.place) == press { return }
  event.prevent_default()
  event.stop_propagation()

  // A pointerdown has no count and has already been heard, so Plan may have taken hold of a wall.
  workshop.cancel()
}
