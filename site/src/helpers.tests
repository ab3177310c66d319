import test_tabs { BrowserTab, css, open_tab }
import ./rules/vector { Vector }

// A pixel of a canvas, written as it would be in CSS.
pub fn color(tab: BrowserTab, canvas: Str, place: Vector) -> Text {
  pixel = tab.color_at(css(canvas), place.x, place.y)
  "#{pixel.r.hex(2)}{pixel.g.hex(2)}{pixel.b.hex(2)}"
}

pub fn canvas_size(tab: BrowserTab, canvas: Str) -> Vector {
  box = tab.bounding_box(css(canvas))
  Vector { x: box.width.round(), y: box.height.round() }
}

// Where a month and a depth are on the planning chart, worked out without the page's own code.
pub fn on_chart(tab: BrowserTab, month: Int, depth: Int) -> Vector {
  size = canvas_size(tab, "#chart")
  Vector {
    x: 58.0 + (size.x - 78.0) * F64(month + 30) / 174.0,
    y: 10.0 + (size.y - 36.0) * F64(depth) / 1250.0,
  }
}

pub fn point(tab: BrowserTab, canvas: Str, place: Vector) {
  tab.point_at(css(canvas), place.x, place.y)
}

// Presses at one place and moves to another, and leaves the button held.
pub fn pull(tab: BrowserTab, canvas: Str, from: Vector, to: Vector) {
  point(tab, canvas, from)
  tab.pointer_down()
  point(tab, canvas, (from + to) / 2.0)
  point(tab, canvas, to)
}

pub fn click_at(tab: BrowserTab, canvas: Str, place: Vector) {
  point(tab, canvas, place)
  tab.pointer_down()
  tab.pointer_up()
}

// Opens the first draft's life, paused in a month.
pub fn open_at_month(month: Int) -> BrowserTab {
  tab = open_tab("/")
  tab.click("Hatch it")
  tab.type("Age", "{month}")
  tab
}
