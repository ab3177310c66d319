// Small helpers for the canvas. Points and lengths are in CSS pixels.
import browser
import math { tau }
import ../rules/vector { Vector }

pub type Pen = CanvasRenderingContext2D

pub const ivory = "#fff8ea"
pub const ink = "#071a26"
pub const mist = "#9fbccb"
pub const highlight = "#5ff2e0"
pub const food_color = "#9be58a"

// In months. A spell of one month starts where it ends, and a line of no length may not be drawn,
// so a spell's mark runs on by this much. Any small share would do that leaves a gap between
// spells.
pub const mark_overhang = 0.2

const font = "12px 'Helvetica Neue', Arial, sans-serif"

pub fn at(x: F64, y: F64) -> Vector { Vector { x, y } }

// Redraws a canvas in every frame. `draw` is given its size, and a clock in seconds for motion that
// is only decoration. That clock stands still for someone who has asked for less motion.
pub fn animate(canvas: HTMLCanvasElement, draw: fn(Pen, Vector, F64)) {
  pen = canvas.get_context("2d") else return
  var clock = 0.0
  loop {
    size = fit(canvas, pen)
    pen.clear_rect(0, 0, size.x, size.y)
    draw(pen, size, clock)
    frame = await Window.next_frame()
    if not Window.matches_media("(prefers-reduced-motion: reduce)") { clock = frame / 1000.0 }
  }
}

// Gives a canvas one pixel for each of the screen's, and returns its size in CSS pixels.
fn fit(canvas: HTMLCanvasElement, pen: Pen) -> Vector {
  size = at(F64(canvas.client_width), F64(canvas.client_height))
  ratio = window.device_pixel_ratio
  (width, height) = ((size.x * ratio).to_int_clamped(), (size.y * ratio).to_int_clamped())
  if canvas.width != width { canvas.width = width }
  if canvas.height != height { canvas.height = height }
  pen.set_transform(ratio, 0, 0, ratio, 0, 0)
  pen.line_cap = :round
  pen.line_join = :round
  size
}

// Points along a curve, which is given as a function of the share of the way along it.
pub fn curve(steps: Int, point: fn(F64) -> Vector) -> List<Vector> {
  List.filled_by(steps + 1, step => point(F64(step) / F64(steps)))
}

pub fn mix(from: F64, to: F64, share: F64) -> F64 { from + (to - from) * share }

pub fn follow(pen: Pen, points: [Vector]) {
  pen.begin_path()
  for point in points { pen.line_to(point.x, point.y) }
}

pub fn shape(pen: Pen, points: [Vector], color: Str) {
  follow(pen, points)
  pen.fill_style = color
  pen.fill()
}

pub fn line(pen: Pen, points: [Vector], color: Str, width: F64 = 1.0) {
  follow(pen, points)
  pen.stroke_style = color
  pen.line_width = width
  pen.stroke()
}

pub fn dashes(pen: Pen, points: [Vector], color: Str, width: F64 = 1.0) {
  pen.set_line_dash([4.0, 5.0])
  line(pen, points, color, width)
  pen.set_line_dash(List<F64>())
}

pub fn dot(pen: Pen, center: Vector, radius: F64, color: Str) {
  pen.begin_path()
  pen.arc(center.x, center.y, radius, 0, tau)
  pen.fill_style = color
  pen.fill()
}

// A test can't read words from pixels, so every word on a canvas goes through this port.
pub port Lettering {
  write(pen: Pen, text: Str, place: Vector)
}

pub data CanvasLettering {}

pub CanvasLettering is Lettering {
  fn write(self, pen: Pen, text: Str, place: Vector) { pen.fill_text(text, place.x, place.y) }
}

pub fn label(pen: Pen, text: Str, place: Vector, color: Str, align: CanvasTextAlign = :center) {
  pen.font = font
  pen.text_align = align
  pen.text_baseline = :middle
  pen.fill_style = color
  Lettering.write(pen, text, place)
}

// A label on a dark pill, which can be read over anything.
pub fn tag(pen: Pen, text: Str, place: Vector, color: Str) {
  pen.font = font
  half = at(pen.measure_text(text).width / 2.0, 0.0)
  line(pen, [place - half, place + half], ink, 20.0)
  label(pen, text, place, color)
}
