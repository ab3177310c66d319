import test_tabs { BrowserTab, css }
import ./rules/vector { Vector }

// A pixel of a canvas, written as it would be in CSS.
pub fn color(tab: BrowserTab, canvas: Str, point: Vector) -> Text {
  pixel = tab.color_at(css(canvas), point.x, point.y)
  "#{pixel.r.hex(2)}{pixel.g.hex(2)}{pixel.b.hex(2)}"
}

pub fn canvas_size(tab: BrowserTab, canvas: Str) -> Vector {
  box = tab.bounding_box(css(canvas))
  Vector { x: box.width.round(), y: box.height.round() }
}

// Where a month and a depth are on the planning chart, worked out without the page's own code.
pub fn on_chart(tab: BrowserTab, month: Int, depth: Int) -> Vector {
  size = canvas_size(tab, "#chart")
  Vector {
    x: 58.0 + (size.x - 78.0) * F64(month + 30) / 174.0,
    y: 10.0 + (size.y - 36.0) * F64(depth) / 1250.0,
  }
}
