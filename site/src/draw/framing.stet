// How the cutaway's shell sits on its canvas, whole or magnified.
import browser
import math { tau }
import ../rules/age { Month, last_month }
import ../rules/coil { Coil, mouth_at }
import ../rules/vector { Vector }
import ./camera { Camera }
import ./paint { Pen, at, mist }

const last_magnified_month = 36

// In pixels. That's room for a column of callouts at each side.
pub const callout_width = 170.0

// In pixels. That's room for a birthday's dot on the rim.
const rim_margin = 22.0

pub fn cutaway_camera(coil: Coil, size: Vector) -> Camera {
  Camera.portrait(
    coil,
    size,
    at(if has_callouts(size) { callout_width } else { rim_margin }, rim_margin),
  )
}

pub fn has_callouts(size: Vector) -> Bool { size.x >= 680.0 }

// A magnified shell is seen through a round lens of this radius, so that the callouts still have a
// plain background.
pub data Framing { size: Vector, camera: Camera, lens: F64? = none }

pub fn Framing.new(coil: Coil, size: Vector, is_magnified: Bool) -> Framing {
  whole = cutaway_camera(coil, size)
  if not is_magnified { return Framing { size, camera: whole } }
  beside = if has_callouts(size) { callout_width } else { 4.0 }
  lens = max(min(size.x / 2.0 - beside, size.y / 2.0 - 4.0), 0.0)
  camera = whole.close_up(mouth_at(F64(last_magnified_month)), size / 2.0, lens - rim_margin)
  Framing { size, camera, lens }
}

// Whether all that's within `reach` of a place can be seen.
pub fn Framing.shows(self, place: Vector, reach: F64) -> Bool {
  lens = @lens else return true
  (place - @size / 2.0).length() + reach <= lens
}

// The last age whose lip is sure to be in the picture.
pub fn Framing.last_age(self) -> Month {
  if @lens is none { last_month } else { last_magnified_month }
}

// Hides all that `draw` puts outside the lens.
pub fn Framing.clipped(self, pen: Pen, draw: fn()) {
  pen.save()
  if @lens is some(lens) {
    pen.begin_path()
    pen.arc(@size.x / 2.0, @size.y / 2.0, lens, 0, tau)
    pen.clip()
  }

  draw()
  pen.restore()
}

pub fn draw_backdrop(pen: Pen, framing: Framing) {
  (size, middle) = (framing.size, framing.size / 2.0)
  glow = pen.create_radial_gradient(middle.x, middle.y, 0, middle.x, middle.y, middle.length())
  glow.add_color_stop(0, "#1b3c4e")
  glow.add_color_stop(1, "#06141f")
  pen.fill_style = glow
  pen.fill_rect(0, 0, size.x, size.y)
  if framing.lens is some(lens) {
    paint.dot(pen, middle, lens + 2.0, mist)
    paint.dot(pen, middle, lens, "#153040")
  }
}
