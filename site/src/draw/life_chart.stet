// The record of a life up to one month: its depth, its lift and its tilt.
import browser
import ../rules/age { Month, first_month, last_month }
import ../rules/life { Life, Snapshot }
import ../rules/report { Trouble }
import ../rules/sea { arm_reach, floor_drop }
import ../rules/vector { Vector }
import ./chart { Lane, draw_ages, draw_gridline, draw_sea }
import ./paint { Pen, at, food_color, highlight, ivory }

// style.css gives the key this color too.
const faint = "#6f8fa3"

// An earlier life in the same sea is drawn faintly behind, and the scales fit both.
pub fn draw_life_chart(pen: Pen, size: Vector, life: Life, earlier: Life?, month: Month) {
  height = size.y - 26.0
  whole = Lane { width: size.x, top: 8.0, bottom: height, first: 0, last: 1 }
  draw_depth(pen, Lane { ..whole, bottom: height * 0.36 }, life, earlier, month)
  draw_lift(pen, Lane { ..whole, top: height * 0.45, bottom: height * 0.6 }, life, earlier, month)
  draw_tilt(pen, Lane { ..whole, top: height * 0.69 }, life, earlier, month)
  draw_ages(pen, whole)
  if month < last_month {
    paint.line(pen, [whole.point(month, 0), whole.point(month, 1)], highlight)
  }
}

fn draw_depth(pen: Pen, strip: Lane, life: Life, earlier: Life?, month: Month) {
  lane = Lane { ..strip, first: 0, last: life.sea.deepest_from(0) + floor_drop }
  draw_sea(pen, lane, life.sea)
  draw_scale(pen, lane, "Depth", " m")
  draw_series(pen, lane, life, earlier, month, :cracked, now => now.depth)
}

fn draw_lift(pen: Pen, strip: Lane, life: Life, earlier: Life?, month: Month) {
  (lowest, _) = extremes(life, earlier, now => now.balance.lift_percent())
  lane = Lane { ..strip, first: 100, last: min(lowest, 80) }
  draw_scale(pen, lane, "Lift", "%")
  draw_series(pen, lane, life, earlier, month, :sank, now => now.balance.lift_percent())
}

fn draw_tilt(pen: Pen, strip: Lane, life: Life, earlier: Life?, month: Month) {
  (lowest, highest) = extremes(life, earlier, now => now.tilt())
  (lowest_food, highest_food) = extremes(life, none, now => now.food_bearing)
  lane = Lane {
    ..strip,
    first: max(max(highest, highest_food + arm_reach + 5), 0),
    last: min(min(lowest, lowest_food - arm_reach - 5), 0),
  }

  above = lane.trace(0, last_month, age => life.sea.food_bearing(age) + arm_reach)
  below = lane.trace(0, last_month, age => life.sea.food_bearing(age) - arm_reach)
  paint.shape(pen, above + below.reversed(), "{food_color}30")
  draw_scale(pen, lane, "Tilt", "°")
  draw_series(pen, lane, life, earlier, month, :tipped, now => now.tilt())
}

// The least and the greatest value that either life has after it hatches.
fn extremes(life: Life, earlier: Life?, value: fn(Snapshot) -> Int) -> (Int, Int) {
  var values = readings(life, last_month, value)
  if earlier is some(other) { values += readings(other, last_month, value) }
  values.sort()
  (values[0], values[values.size - 1])
}

// A value for each month from hatching until `month`.
fn readings(life: Life, month: Month, value: fn(Snapshot) -> Int) -> List<Int> {
  List.filled_by(max(month + 1, 0), age => value(life.at(age)))
}

fn draw_scale(pen: Pen, lane: Lane, name: Str, unit: Str) {
  for value in [lane.first, lane.last] { draw_gridline(pen, lane, value, "{value}{unit}") }
  place = at(lane.x(F64(first_month)) + 6.0, (lane.top + lane.bottom) / 2.0)
  paint.label(pen, name, place, ivory, :left)
}

fn draw_series(
  pen: Pen,
  lane: Lane,
  life: Life,
  earlier: Life?,
  month: Month,
  trouble: Trouble,
  value: fn(Snapshot) -> Int,
) {
  if earlier is some(other) {
    paint.line(pen, lane.trace(0, month, age => value(other.at(age))), faint, 1.5)
  }

  points = lane.trace(0, month, age => value(life.at(age)))
  paint.line(pen, points, ivory, 1.5)
  for age, point in points {
    if trouble.strikes(life.at(age)) { paint.dot(pen, point, 3.5, trouble.color) }
  }
}
