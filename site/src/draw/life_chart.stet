// The record of a life up to one month: its depth, its lift and its tilt.
import browser
import ../rules/age { Month, first_month, last_month }
import ../rules/life { Life, Snapshot }
import ../rules/report { Trouble }
import ../rules/sea { arm_reach, floor_drop }
import ../rules/vector { Vector }
import ./chart { Lane, draw_ages, draw_gridline, draw_sea }
import ./paint { Pen, at, food_color, highlight, ivory }

pub fn draw_life_chart(pen: Pen, size: Vector, life: Life, month: Month) {
  height = size.y - 26.0
  whole = Lane { width: size.x, top: 8.0, bottom: height, first: 0, last: 1 }
  draw_depth(pen, Lane { ..whole, bottom: height * 0.36 }, life, month)
  draw_lift(pen, Lane { ..whole, top: height * 0.45, bottom: height * 0.6 }, life, month)
  draw_tilt(pen, Lane { ..whole, top: height * 0.69 }, life, month)
  draw_ages(pen, whole)
  if month < last_month {
    paint.line(pen, [whole.point(month, 0), whole.point(month, 1)], highlight)
  }
}

fn draw_depth(pen: Pen, strip: Lane, life: Life, month: Month) {
  lane = Lane { ..strip, first: 0, last: life.sea.deepest_from(0) + floor_drop }
  draw_sea(pen, lane, life.sea)
  draw_scale(pen, lane, "Depth", " m")
  draw_series(pen, lane, life, month, :cracked, now => now.depth)
}

fn draw_lift(pen: Pen, strip: Lane, life: Life, month: Month) {
  var lowest = 80
  for age in 0..=last_month { lowest = min(lowest, life.at(age).balance.lift_percent()) }
  lane = Lane { ..strip, first: 100, last: lowest }
  draw_scale(pen, lane, "Lift", "%")
  draw_series(pen, lane, life, month, :sank, now => now.balance.lift_percent())
}

fn draw_tilt(pen: Pen, strip: Lane, life: Life, month: Month) {
  var highest = 0, lowest = 0
  for age in 0..=last_month {
    now = life.at(age)
    highest = max(highest, max(now.tilt(), now.food_bearing + arm_reach + 5))
    lowest = min(lowest, min(now.tilt(), now.food_bearing - arm_reach - 5))
  }

  lane = Lane { ..strip, first: highest, last: lowest }
  above = lane.trace(0, last_month, age => life.sea.food_bearing(age) + arm_reach)
  below = lane.trace(0, last_month, age => life.sea.food_bearing(age) - arm_reach)
  paint.shape(pen, above + below.reversed(), "{food_color}30")
  draw_scale(pen, lane, "Tilt", "°")
  draw_series(pen, lane, life, month, :tipped, now => now.tilt())
}

fn draw_scale(pen: Pen, lane: Lane, name: Str, unit: Str) {
  for value in [lane.first, lane.last] { draw_gridline(pen, lane, value, "{value}{unit}") }
  place = at(lane.x(F64(first_month)) + 6.0, (lane.top + lane.bottom) / 2.0)
  paint.label(pen, name, place, ivory, :left)
}

fn draw_series(
  pen: Pen,
  lane: Lane,
  life: Life,
  month: Month,
  trouble: Trouble,
  value: fn(Snapshot) -> Int,
) {
  points = lane.trace(0, month, age => value(life.at(age)))
  paint.line(pen, points, ivory, 1.5)
  for age, point in points {
    if trouble.strikes(life.at(age)) { paint.dot(pen, point, 3.5, trouble.color) }
  }
}
