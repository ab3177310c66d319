import ./coil { Coil }
import ./examples { first_draft }
import ./life { Life }
import ./plan { Wall }
import ./sea { Sea }
import ./sketches { Sketch }

// Its walls 10, 11 and 12 are sealed in months 73, 85 and 96, and its last in month 142.
fn reef() -> Plan { first_draft(:reef) }

test "the next wall is the first after this month, or else the last" {
  expect [-30, 72, 73, 84, 85, 141, 142, 144].map(age => next_wall(reef(), age))
    == [1, 9, 10, 10, 11, 15, 15, 15]
}

test "a wall can be changed until the month in which it's sealed" {
  change: Edit = each(:move(90), :thicken(30), :add, :remove)
  expect revise(reef(), 10, 83, change) != reef()
  for age in [85, 86, 144] { expect revise(reef(), 10, age, change) == reef() }
}

test "before its life begins, a wall has all the room that its plan gives it" (sketch: Sketch) {
  plan = sketch.plan()
  for index in 0..plan.walls.size {
    expect leeway(plan, index, before_life) == plan.leeway(index)
    expect split_point(plan, index, before_life) == plan.split_point(index)
  }
}

test "a wall moves no earlier than next month, and stops short of its neighbors" {
  expect leeway(reef(), 10, 80) == (81, 95) and leeway(reef(), 11, 80) == (86, 107)
  expect leeway(reef(), 10, 85) == (85, 85)
  expect [0, 80, 81, 83, 200].map(month => revise(reef(), 10, 80, :move(month)).walls[10].month)
    == [81, 81, 81, 83, 95]
}

test "a new wall goes halfway, or in next month if that's been lived" {
  expect [0, 78, 79, 83].map(age => revise(reef(), 10, age, :add).walls[10].month)
    == [79, 79, 80, 84]
  expect split_point(reef(), 10, 84) is none and revise(reef(), 10, 84, :add) == reef()
}

test "a plan still has from 2 to 48 walls" {
  coil = Coil { widening: 30, tightness: 100 }
  expect revise(Plan(coil, 2, 10, 20), 1, 0, :remove).walls.size == 2
  expect revise(Plan(coil, 48, 10, 20), 47, 0, :add).walls.size == 48
  expect revise(Plan(coil, 47, 10, 20), 46, 0, :add).walls.size == 48
}

test "after any edits, the animal has lived just the same months" (
  sketch: Sketch,
  sea: Sea,
  age: Age,
  edits: List<(u8, Edit)>,
) {
  set_time_limit(120s)
  var plan = sketch.plan()
  for (pick, change) in edits {
    plan = revise(plan, Int(pick) % plan.walls.size, age, change)
  }

  (before, after) = (Life(sketch.plan(), sea), Life(plan, sea))
  expect after.months.filter(now => now.month <= age)
    == before.months.filter(now => now.month <= age)
}
