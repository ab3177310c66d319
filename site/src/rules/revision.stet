// Changes to one wall, in Plan or partway through a life. The months up to and including the
// animal's age have been lived, so no change reaches into them.
import ./age { Month, first_month, last_month }
import ./plan { Plan, Thickness, Wall }

// This is the age in Plan, where no month has been lived.
pub const before_life = first_month - 1

pub type Age = Int where before_life <= it <= last_month

// A wall that's added goes behind the chosen one, and so takes its position in the list.
pub type Edit = move(month: Int) | thicken(Thickness) | add | remove

pub fn is_sealed(plan: Plan, index: Int, age: Age) -> Bool {
  require 0 <= index < plan.walls.size

  plan.walls[index].month <= age
}

// The position of the next wall to be sealed, or of the last if they all are.
pub fn next_wall(plan: Plan, age: Age) -> Int {
  claim 0 <= result < plan.walls.size
  claim plan.walls[result].month > age or result == plan.walls.size - 1
  claim every earlier in 0..result { plan.walls[earlier].month <= age }

  plan.walls.find_where(wall => wall.month > age) else plan.walls.size - 1
}

// The first and last month that a wall can be moved to. A sealed one has only its own.
pub fn leeway(plan: Plan, index: Int, age: Age) -> (Int, Int) {
  require 0 <= index < plan.walls.size

  if is_sealed(plan, index, age) { return (plan.walls[index].month, plan.walls[index].month) }
  (earliest, latest) = plan.leeway(index)
  (max(earliest, age + 1), latest)
}

// The month for a new wall behind this one: halfway through its chamber, or else next month if
// that has been lived.
pub fn split_point(plan: Plan, index: Int, age: Age) -> Month? {
  require 0 <= index < plan.walls.size

  month = max(try plan.split_point(index), age + 1)
  if month < plan.walls[index].month { month } else { none }
}

// Two plans have the same coil, and the same walls up to an age.
pub spec fn share_past(one: Plan, other: Plan, age: Age) -> Bool {
  one.coil == other.coil
    and (every wall in one.walls { wall.month > age or other.walls.has(wall) })
    and (every wall in other.walls { wall.month > age or one.walls.has(wall) })
}

// The edit has been made to the wall at `index`, as far as there was room, and to no other.
spec fn edits_only(change: Edit, index: Int, age: Age, before: Plan, after: Plan) -> Bool {
  require 0 <= index < before.walls.size

  (behind, wall, ahead) = (before.walls[..index], before.walls[index], before.walls[index + 1..])
  earliest = if index == 0 { age + 1 } else { max(age, before.walls[index - 1].month) + 1 }
  latest = if ahead.size == 0 { 144 } else { ahead[0].month - 1 }
  match change {
    :move(month) => after.walls.size == before.walls.size
      and after.walls == behind + [after.walls[index]] + ahead
      and after.walls[index].thickness == wall.thickness
      and after.walls[index].month == min(max(month, earliest), latest)
    :thicken(thickness) => after.walls == behind + [Wall { ..wall, thickness }] + ahead
    :add if before.walls.size == 48 or earliest == wall.month => after.walls == before.walls
    :add => after.walls.size == before.walls.size + 1
      and after.walls == behind + [after.walls[index]] + before.walls[index..]
    :remove => after.walls == if before.walls.size == 2 { before.walls } else { behind + ahead }
  }
}

// Gives the plan back as it was if the wall is sealed, or if there's no room for the edit.
pub fn revise(plan: Plan, index: Int, age: Age, change: Edit) -> Plan {
  require 0 <= index < plan.walls.size
  claim share_past(plan, result, age)
  claim if plan.walls[index].month <= age {
    result == plan
  } else {
    edits_only(change, index, age, plan, result)
  }

  if is_sealed(plan, index, age) { return plan }
  var revised = plan
  match change {
    :move(month) => revised.move_wall(index, max(month, age + 1))
    :thicken(thickness) => revised.set_thickness(index, thickness)
    :add => if split_point(plan, index, age) is some(month) {
      _ = revised.add_wall(month) else panic("there's no room for the wall")
    }
    :remove => revised.remove_wall(index)
  }

  revised
}
