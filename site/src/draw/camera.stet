// Where each part of a shell is on the screen.
import math { tau }
import ../rules/balance { head_lead }
import ../rules/coil { Coil, adult_turns }
import ../rules/vector { Vector }
import ./paint { at, curve, mix }

// `axis` is the coil's axis on the screen, `scale` is in pixels to a millimeter, and `swing` is how
// many turns counterclockwise the shell has been rotated.
pub data Camera { coil: Coil, axis: Vector, scale: F64, swing: F64 }

// Frames a full-grown shell with its head level, leaving `margin` pixels clear on each side.
pub fn Camera.portrait(coil: Coil, size: Vector, margin: Vector) -> Camera {
  unit = Camera { coil, axis: Vector {}, scale: 1.0, swing: -adult_turns - head_lead }
  (low, high) = corners(unit.along(adult_turns - 1.0, adult_turns, 1.0))
  (room, extent) = (size - margin * 2.0, high - low)
  scale = max(min(room.x / extent.x, room.y / extent.y), 0.1)
  Camera { ..unit, scale, axis: size / 2.0 - (low + high) * (scale / 2.0) }
}

// The same view, enlarged so that the shell as far as `turns` just fits in a circle.
pub fn Camera.close_up(self, turns: F64, center: Vector, radius: F64) -> Camera {
  rim = Camera { ..self, axis: Vector {}, scale: 1.0 }.along(turns - 1.0, turns, 1.0)
  (low, high) = corners(rim)
  middle = (low + high) / 2.0
  reach = rim.map(point => (point - middle).length()).max() else panic("a rim has no points")
  scale = max(radius / reach, 0.1)
  Camera { ..self, scale, axis: center - middle * scale }
}

// The corners of the least box that holds these points and the origin.
fn corners(points: [Vector]) -> (Vector, Vector) {
  var low = Vector {}, high = Vector {}
  for point in points {
    low = at(min(low.x, point.x), min(low.y, point.y))
    high = at(max(high.x, point.x), max(high.y, point.y))
  }

  (low, high)
}

pub fn plan_camera(coil: Coil, size: Vector) -> Camera {
  // The shell sits a little to the left, to leave room for the arms.
  Camera.portrait(coil, at(size.x - min(size.x * 0.17, size.y * 0.24), size.y), at(16.0, 40.0))
}

pub fn Camera.show(self, point: Vector) -> Vector {
  turned = point.rotated(@swing) * @scale
  @axis + at(turned.x, -turned.y)
}

// A point on the wall that would stand at `turns`, a share of the way from its inner edge to its
// outer one. The rules treat a wall as flat, but it's drawn as the dome that it really is.
pub fn Camera.spot(self, turns: F64, share: F64) -> Vector {
  section = @coil.section(max(turns, 0.01))
  span = min(section.width() / section.middle(), 1.2) / tau
  lean = 0.3 * (share - 1.0) - 0.95 * share * (1.0 - share)
  @show(@coil.section(turns + span * (lean + 0.3)).across(share))
}

pub fn Camera.wall(self, turns: F64) -> List<Vector> { curve(24, share => @spot(turns, share)) }

// A line that runs along the tube, a fixed share of the way across it.
pub fn Camera.along(self, from: F64, to: F64, share: F64) -> List<Vector> {
  steps = ((to - from).abs() * 120.0).ceil().to_int_clamped(1, 600)
  curve(steps, step => @spot(mix(from, to, step), share))
}

pub fn Camera.outline(self, from: F64, to: F64) -> List<Vector> {
  @wall(from) + @along(from, to, 1.0) + @wall(to).reversed() + @along(to, from, 0.0)
}

// The tube's width at a place, in pixels.
pub fn Camera.width(self, turns: F64) -> F64 { @coil.section(turns).width() * @scale }
