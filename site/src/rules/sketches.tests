// Plans of every kind, for tests with generated inputs.
import ./coil { Coil }
import ./plan { Plan, Thickness, Wall, WallCount }

pub data Sketch {
  coil: Coil,
  count: WallCount,
  inner: Thickness,
  outer: Thickness,
  extra: List<Wall>,
}

pub fn Sketch.plan(self) -> Plan {
  var plan = Plan(@coil, @count, @inner, @outer)
  for wall in @extra {
    if plan.add_wall(wall.month) is some(index) { plan.set_thickness(index, wall.thickness) }
  }

  // Without its first wall, a sparse plan hatches with no chambers at all.
  plan.remove_wall(0)
  plan
}
