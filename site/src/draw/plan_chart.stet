// The depth chart on which walls are planned.
import browser
import ../rules/age { last_month }
import ../rules/plan { Plan, meters_per_thickness, thickest }
import ../rules/report { Finding }
import ../rules/sea { Sea }
import ../rules/trouble { Trouble }
import ../rules/vector { Vector }
import ./chart { Lane, draw_ages, draw_gridline, draw_sea }
import ./paint { Pen, at, highlight, ivory, mark_overhang, mist }

pub fn plan_lane(size: Vector) -> Lane {
  Lane {
    width: size.x,
    top: 10.0,
    bottom: size.y - 26.0,
    first: 0,
    last: thickest * meters_per_thickness,
  }
}

// Each wall hangs from the age at which it's sealed, down to its safe depth.
pub fn draw_plan_chart(pen: Pen, size: Vector, plan: Plan, sea: Sea, selected: Int) {
  lane = plan_lane(size)
  draw_sea(pen, lane, sea)
  draw_ages(pen, lane)
  paint.label(pen, "sea floor", lane.point(last_month, lane.last) - at(8.0, 24.0), mist, :right)
  for depth in 0..=lane.last by 250 { draw_gridline(pen, lane, depth, "{depth} m") }
  for index, wall in plan.walls {
    end = lane.point(wall.month, wall.safe_depth())
    color: Str = if wall.safe_depth() < sea.deepest_from(wall.month) {
      Trouble.cracked.color
    } else {
      ivory
    }

    paint.line(pen, [lane.point(wall.month, 0), end], color, 0.5 + F64(wall.thickness) / 25.0)
    if index == selected {
      paint.line(pen, [lane.point(wall.month, 0), end], highlight, 2.5)
      paint.dot(pen, end, 8.0, highlight)
    }

    paint.dot(pen, end, if size.x < 640.0 { 3.5 } else { 5.0 }, color)
  }
}

// Marks the troubles of the last life along the foot of the planning chart, to plan against.
pub fn draw_past_troubles(pen: Pen, size: Vector, findings: [Finding]) {
  lane = plan_lane(size)
  for row, finding in findings {
    y = lane.bottom - F64(row) * 6.0
    for spell in finding.spells {
      (from, to) = (F64(spell.from) - mark_overhang, F64(spell.to) + mark_overhang)
      paint.line(pen, [at(lane.x(from), y), at(lane.x(to), y)], finding.trouble.color, 4.5)
    }
  }
}
