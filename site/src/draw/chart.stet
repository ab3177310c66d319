// What Plan's chart and the life's have in common: strips with age running across them.
import browser
import ../rules/age { first_month, last_month }
import ../rules/sea { Sea }
import ../rules/vector { Vector }
import ./paint { Pen, at, food_color, mist, mix }

const left_margin = 58.0
const right_margin = 20.0

// One strip of a chart. It has the value `first` along its top edge, and `last` along its bottom.
pub data Lane { width: F64, top: F64, bottom: F64, first: Int, last: Int }

pub fn Lane.x(self, time: F64) -> F64 {
  mix(left_margin, @width - right_margin, (time - F64(first_month)) / F64(last_month - first_month))
}

pub fn Lane.y(self, value: Int) -> F64 {
  mix(@top, @bottom, F64(value - @first) / F64(@last - @first))
}

pub fn Lane.point(self, month: Int, value: Int) -> Vector { at(@x(F64(month)), @y(value)) }

pub fn time_at(x: F64, width: F64) -> F64 {
  mix(F64(first_month), F64(last_month), (x - left_margin) / (width - left_margin - right_margin))
}

pub fn Lane.value_at(self, y: F64) -> F64 {
  mix(F64(@first), F64(@last), (y - @top) / (@bottom - @top))
}

pub fn Lane.trace(self, from: Int, to: Int, value: fn(Int) -> Int) -> List<Vector> {
  List.filled_by(max(to - from + 1, 0), step => @point(from + step, value(from + step)))
}

pub fn draw_gridline(pen: Pen, lane: Lane, value: Int, text: Str) {
  start = lane.point(first_month, value)
  paint.line(pen, [start, lane.point(last_month, value)], "rgb(159 188 203 / 0.14)")
  paint.label(pen, text, start - at(9.0, 0.0), mist, :right)
}

pub fn draw_ages(pen: Pen, lane: Lane) {
  y = lane.bottom + 13.0
  paint.label(pen, "egg", at(lane.x(F64(first_month) * 0.6), y), mist)
  for year in 0..=last_month / 12 {
    if lane.width < 640.0 and year % 3 != 0 { continue }
    paint.label(pen, "{year} yr", at(lane.x(F64(year * 12)), y), mist)
  }
}

// The water, the sea floor, and the depth of the food.
pub fn draw_sea(pen: Pen, lane: Lane, sea: Sea) {
  floor = lane.trace(first_month, last_month, month => sea.floor_depth(month))
  paint.shape(pen, floor + [lane.point(last_month, 0), lane.point(first_month, 0)], "#10405a")
  paint.shape(
    pen,
    floor + [lane.point(last_month, lane.last), lane.point(first_month, lane.last)],
    "#1d2730",
  )
  paint.dashes(pen, lane.trace(0, last_month, month => sea.food_depth(month)), food_color, 2.0)
}
