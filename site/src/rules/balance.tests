import ./plan { Thickness, Wall }
import ./shell { sea_water }

fn centered(weight_center: Vector, lift_center: Vector) -> Balance {
  Balance { weight: 1.0, lift: 1.0, weight_center, lift_center }
}

test "at rest, the lift is straight above the weight" (x: i8, y: i8, across: i8, up: i8) {
  weight = Vector { x: F64(x), y: F64(y) }
  offset = Vector { x: F64(across), y: F64(up) }
  at_rest = offset.rotated(centered(weight, weight + offset).swing())
  expect at_rest.x.is_near(0.0, 1e-9) and at_rest.y.is_near(offset.length(), 1e-9)
}

test "the tilt follows the two centers" {
  // An adult's mouth is at 180°, so its head points at 225°, which is level if up is at 315°.
  expect centered(Vector {}, Vector { x: 1.0, y: -1.0 }).tilt(144.0).is_near(0.0, 1e-9)
  expect centered(Vector {}, Vector { y: -1.0 }).tilt(144.0).is_near(45.0, 1e-9)
  expect centered(Vector {}, Vector { x: 1.0 }).tilt(144.0).is_near(-45.0, 1e-9)
}

test "a wall's weight grows in step with its thickness" (coil: Coil, wall: Wall) {
  var shell = Shell(coil)
  shell.seal(wall)
  room = shell.chambers[0].room
  thinnest = wall_weight(Room { ..room, wall: Wall { ..wall, thickness: 2 } }).amount
  expect thinnest > 0.0
  expect (wall_weight(room).amount / thinnest).is_near(F64(wall.thickness) / 2.0, 1e-9)
}

// The textbook's way to the same answer. It weighs everything in air, ballast included, and hangs
// the center of mass under the center of the water that's displaced.
fn textbook_upward(shell: Shell, time: F64) -> Vector {
  (coil, mouth) = (shell.coil, mouth_at(time))
  rear = coil.rear_at(time)
  var mass = coil.space(rear, mouth) * 0.001065 + coil.casing(0.0, mouth) * (0.002625 - sea_water)
  var sealed_to = 0.0
  for chamber in shell.chambers {
    mass += chamber.room.space * ((1.0 - chamber.gas) * sea_water) + wall_weight(chamber.room)
    sealed_to = chamber.room.to
  }

  mass += coil.space(sealed_to, rear) * sea_water
  coil.space(0.0, mouth).center() - mass.center()
}

test "the swing agrees with the textbook, afloat or sinking" (coil: Coil, thickness: Thickness) {
  var shell = Shell(coil)
  for month in -30..=each(60, 80) by 5 { shell.seal(Wall { month, thickness }) }
  for _ in 0..2 { shell.pump(weigh(shell, 80.0).amount) }
  upward = textbook_upward(shell, 80.0).rotated(Balance.of(shell, 80.0).swing())
  expect (upward.turns() * 360.0).is_near(90.0, 0.5)
}
