// What a person decides before the animal grows: the coil, and each wall's place and thickness.
import json { Json }
import ./age { Month, first_month, last_month }
import ./coil { Coil }

pub const fewest_walls = 2
pub const most_walls = 48
pub const thinnest = 2
pub const thickest = 50
pub const meters_per_thickness = 25

pub type WallCount = Int where fewest_walls <= it <= most_walls

// In thousandths of the tube's width. A dome's strength depends only on that ratio, so a wall keeps
// its safe depth when it's moved or the coil is changed.
pub type Thickness = Int where thinnest <= it <= thickest

// A wall goes wherever the back of the body is in its month, so every wall gets built.
pub data Wall { month: Month, thickness: Thickness }
pub Wall is Json

// The greatest depth that the wall can bear, in meters.
pub fn Wall.safe_depth(self) -> Int {
  // Every claim about cracks calls this, so it's held to README.md's number.
  claim result == 25 * @thickness

  @thickness * meters_per_thickness
}

pub fn Wall.millimeters(self, coil: Coil) -> F64 {
  coil.section(coil.rear_at(F64(@month))).width() * F64(@thickness) / 1000.0
}

pub proof fn thicker_walls_go_deeper(thin: Wall, thick: Wall) {
  claim (thin.thickness < thick.thickness) == (thin.safe_depth() < thick.safe_depth())
}

pub type Plan { pub coil: Coil, pub readonly walls: List<Wall> }
  claim fewest_walls <= @walls.size <= most_walls
  // The walls are in order, and no two share a place.
  // allow(slow-guard): The claim above keeps the list short.
  claim every later in 0..@walls.size {
    every earlier in 0..later { @walls[earlier].month < @walls[later].month }
  }

pub Plan is Json

// Spaces the walls evenly, with thicknesses that run from the innermost's to the outermost's.
pub fn Plan.new(coil: Coil, count: WallCount, inner: Thickness, outer: Thickness) -> Plan {
  claim result.coil == coil and result.walls.size == count

  var walls = List<Wall>()
  for index in 0..count {
    walls.push(Wall {
      month: between(first_month, last_month - 2, index, count - 1),
      thickness: between(inner, outer, index, count - 1),
    })
  }

  Plan { coil, walls }
}

// The whole number that's nearest to `step` of `steps` along the way from one number to another.
fn between(from: Int, to: Int, step: Int, steps: Int) -> Int {
  from + ((to - from) * step + steps / 2).floor_div(steps)
}

// Adds a wall as thick as the one before it, and returns its position in the list.
pub fn Plan.add_wall(edit self, month: Month) -> Int? {
  spec before = old @walls
  claim (result is none) == (before.size == most_walls or before.any(wall => wall.month == month))
  claim if result is some(index) {
    0 <= index <= before.size
      and @walls == before[..index] + [@walls[index]] + before[index..]
      and @walls[index].month == month
  } else {
    @walls == before
  }

  if @walls.size == most_walls or @walls.any(wall => wall.month == month) { return none }
  index = @walls.find_where(wall => wall.month > month) else @walls.size
  @walls.insert(index, Wall { month, thickness: @walls[max(index - 1, 0)].thickness })
  index
}

// Does nothing if the plan already has as few walls as it may.
pub fn Plan.remove_wall(edit self, index: Int) {
  require 0 <= index < @walls.size
  spec before = old @walls
  claim @walls
    == if before.size == fewest_walls { before } else { before[..index] + before[index + 1..] }

  if @walls.size > fewest_walls { _ = @walls.remove(index) }
}

// The first and last month that a wall can have without passing a neighbor.
pub fn Plan.leeway(self, index: Int) -> (Int, Int) {
  require 0 <= index < @walls.size

  earliest = if index == 0 { first_month } else { @walls[index - 1].month + 1 }
  latest = if index == @walls.size - 1 { last_month } else { @walls[index + 1].month - 1 }
  (earliest, latest)
}

// Moves a wall as near to a month as its neighbors allow.
pub fn Plan.move_wall(edit self, index: Int, month: Int) {
  require 0 <= index < @walls.size
  claim @walls.size == old @walls.size
  claim every other, wall in @walls { other == index or wall == (old @walls)[other] }
  claim @walls[index].safe_depth() == (old @walls)[index].safe_depth()

  // It gets there, unless that's outside a life or it would have to reach another wall.
  spec is_clear = every other, wall in old @walls {
    (other >= index or wall.month < month) and (other <= index or wall.month > month)
  }

  claim (@walls[index].month == month) == (is_clear and first_month <= month <= last_month)

  (earliest, latest) = @leeway(index)
  @walls[index].month = month.clamp(earliest, latest)
}

pub fn Plan.set_thickness(edit self, index: Int, thickness: Thickness) {
  require 0 <= index < @walls.size
  claim @walls.size == old @walls.size
  claim every other, wall in old @walls {
    @walls[other] == if other == index { Wall { ..wall, thickness } } else { wall }
  }

  @walls[index].thickness = thickness
}

// Makes the thicknesses run from the innermost's to the outermost's, by the walls' order.
pub fn Plan.grade(edit self, inner: Thickness, outer: Thickness) {
  claim @coil == old @coil and @walls.size == old @walls.size
  claim every index, wall in old @walls { @walls[index].month == wall.month }

  // Each wall is within half a thousandth of an even slope, so the two ends are exact.
  spec steps = old @walls.size - 1
  claim every index, wall in @walls {
    -steps <= 2 * ((wall.thickness - inner) * steps - (outer - inner) * index) <= steps
  }

  last = @walls.size - 1
  for index in 0..=last { @walls[index].thickness = between(inner, outer, index, last) }
}

// The month halfway through the chamber that a wall closes, if another wall would fit there.
pub fn Plan.split_point(self, index: Int) -> Month? {
  require 0 <= index < @walls.size

  (earliest, month) = (@leeway(index).0, @walls[index].month)
  if earliest == month or @walls.size == most_walls { return none }
  (earliest + month - 1).floor_div(2)
}
