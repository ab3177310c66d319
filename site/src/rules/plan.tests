import json

fn three_walls() -> Plan { Plan(Coil { widening: 30, tightness: 100 }, 3, 10, 20) }

test "walls are laid out evenly, from one thickness to the other" {
  expect three_walls().walls.map(wall => wall.month) == [-30, 56, 142]
  expect three_walls().walls.map(wall => wall.safe_depth()) == [250, 375, 500]
}

test "a new wall takes after the one before it, and can't share its place" {
  var plan = three_walls()
  expect plan.add_wall(60) == 2
  expect plan.walls[2] == Wall { month: 60, thickness: 15 }
  expect plan.add_wall(60) is none
}

test "a wall stops short of its neighbors, and of the ends of life" {
  var plan = three_walls()
  plan.move_wall(1, 500)
  plan.move_wall(2, 500)
  plan.move_wall(0, -500)
  expect plan.walls.map(wall => wall.month) == [-30, 141, 144]
}

test "the last two walls can't be removed" {
  var plan = three_walls()
  plan.remove_wall(0)
  plan.remove_wall(0)
  expect plan.walls.map(wall => wall.month) == [56, 142]
}

test "a saved plan reads back, unless its walls are out of order" {
  text = json.encode(three_walls())
  expect json.try_decode<Plan>(text) == three_walls()
  expect json.try_decode<Plan>(text.replace("56", "143")) is none
}
