import math { tau }

// A point or a direction in the plane of the coil.
pub data Vector { x: F64 = 0.0, y: F64 = 0.0 }
pub Vector is vector

// The point that's `radius` from the origin, and `turns` counterclockwise from the x axis.
pub fn polar(radius: F64, turns: F64) -> Vector {
  Vector { x: (turns * tau).cos(), y: (turns * tau).sin() } * radius
}

pub fn Vector.length(self) -> F64 { (@x * @x + @y * @y).sqrt() }

// The direction, in turns counterclockwise from the x axis.
pub fn Vector.turns(self) -> F64 { @y.atan2(@x) / tau }

pub fn Vector.rotated(self, turns: F64) -> Vector {
  axis = polar(1.0, turns)
  Vector { x: @x * axis.x - @y * axis.y, y: @x * axis.y + @y * axis.x }
}

// An amount of something, such as volume or weight, and where it's centered. It holds the moment
// in place of the center, so that two of them can simply be added.
pub data Bulk { amount: F64 = 0.0, moment: Vector = Vector {} }
pub Bulk is vector

pub fn Bulk.at(center: Vector, amount: F64) -> Bulk { Bulk { amount, moment: center * amount } }

pub fn Bulk.center(self) -> Vector {
  if @amount == 0.0 { Vector {} } else { @moment / @amount }
}

expect (Vector { x: 2.0, y: 1.0 }.rotated(0.25) - Vector { x: -1.0, y: 2.0 }).length() < 1e-12
expect (Bulk.at(Vector {}, 3.0) + Bulk.at(Vector { x: 8.0 }, 1.0)).center() == Vector { x: 2.0 }
