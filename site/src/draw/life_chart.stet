// The record of a life up to one month: its depth, its lift and its tilt.
import browser
import ../rules/age { Month, first_month, last_month }
import ../rules/life { Life, Snapshot }
import ../rules/sea { arm_reach, floor_drop }
import ../rules/trouble { Trouble }
import ../rules/vector { Vector }
import ./chart { Lane, draw_ages, draw_gridline, draw_sea }
import ./paint { Pen, at, food_color, highlight, ivory }

// style.css gives the key this color too.
const faint = "#6f8fa3"

// An earlier life in the same sea is drawn faintly behind, and the scales fit both.
pub fn draw_life_chart(pen: Pen, size: Vector, life: Life, earlier: Life?, month: Month) {
  height = size.y - 26.0
  whole = Lane { width: size.x, top: 8.0, bottom: height, first: 0, last: 1 }
  draw_depth(pen, Lane { ..whole, bottom: height * 0.36 }, life, earlier, month)
  draw_lift(pen, Lane { ..whole, top: height * 0.45, bottom: height * 0.6 }, life, earlier, month)
  draw_tilt(pen, Lane { ..whole, top: height * 0.69 }, life, earlier, month)
  draw_ages(pen, whole)
  if month < last_month {
    paint.line(pen, [whole.point(month, 0), whole.point(month, 1)], highlight)
  }
}

fn draw_depth(pen: Pen, strip: Lane, life: Life, earlier: Life?, month: Month) {
  lane = Lane { ..strip, first: 0, last: life.sea.deepest_from(0) + floor_drop }
  draw_sea(pen, lane, life.sea)
  draw_scale(pen, lane, "Depth", " m")
  draw_series(pen, lane, life, earlier, month, :cracked, now => now.depth)
}

fn draw_lift(pen: Pen, strip: Lane, life: Life, earlier: Life?, month: Month) {
  (lowest, _) = extremes(life, earlier, now => now.balance.lift_percent())
  lane = Lane { ..strip, first: 100, last: min(lowest, 80) }
  draw_scale(pen, lane, "Lift", "%")
  draw_series(pen, lane, life, earlier, month, :sank, now => now.balance.lift_percent())
}

fn draw_tilt(pen: Pen, strip: Lane, life: Life, earlier: Life?, month: Month) {
  (lowest, highest) = extremes(life, earlier, now => now.tilt())
  (lowest_food, highest_food) = extremes(life, none, now => now.food_bearing)
  lane = Lane {
    ..strip,
    first: max(max(highest, highest_food + arm_reach + 5), 0),
    last: min(min(lowest, lowest_food - arm_reach - 5), 0),
  }

  above = lane.trace(0, last_month, age => life.sea.food_bearing(age) + arm_reach)
  below = lane.trace(0, last_month, age => life.sea.food_bearing(age) - arm_reach)
  paint.shape(pen, above + below.reversed(), "{food_color}30")
  draw_scale(pen, lane, "Tilt", "°")
  draw_series(pen, lane, life, earlier, month, :tipped, now => now.tilt())
}

// The least and the greatest value that either life has after it hatches.
fn extremes(life: Life, earlier: Life?, value: fn(Snapshot) -> Int) -> (Int, Int) {
  var values = readings(life, last_month, value)
  if earlier is some(other) { values += readings(other, last_month, value) }
  values.sort()
  (values[0], values[values.size - 1])
}

// A value for each month from hatching until `month`.
fn readings(life: Life, month: Month, value: fn(Snapshot) -> Int) -> List<Int> {
  List.filled_by(max(month + 1, 0), age => value(life.at(age)))
}

fn draw_scale(pen: Pen, lane: Lane, name: Str, unit: Str) {
  for value in [lane.first, lane.last] { draw_gridline(pen, lane, value, "{value}{unit}") }
  place = at(lane.x(F64(first_month)) + 6.0, (lane.top + lane.bottom) / 2.0)
  paint.label(pen, name, place, ivory, :left)
}

fn draw_series(
  pen: Pen,
  lane: Lane,
  life: Life,
  earlier: Life?,
  month: Month,
  trouble: Trouble,
  value: fn(Snapshot) -> Int,
) {
  is_angle = trouble == :tipped
  if earlier is some(other) {
    draw_line(pen, lane, readings(other, month, value), is_angle, faint)
  }

  values = readings(life, month, value)
  draw_line(pen, lane, values, is_angle, ivory)
  for age, reading in values {
    if trouble.strikes(life.at(age)) {
      paint.dot(pen, lane.point(age, reading), 3.5, trouble.color)
    }
  }
}

// An angle that passes 180° comes back at -180°, and a line between those would run through
// upright.
fn draw_line(pen: Pen, lane: Lane, values: [Int], is_angle: Bool, color: Str) {
  var from = 0
  for age, value in values {
    if values.get(age + 1) is some(next) and not (is_angle and (next - value).abs() > 180) {
      continue
    }

    points = lane.trace(from, age, it => values[it])
    if from == age {
      paint.dot(pen, points[0], 1.0, color)
    } else {
      paint.line(pen, points, color, 1.5)
    }

    from = age + 1
  }
}
