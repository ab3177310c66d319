import ./age { Month }
import ./examples { first_draft }
import ./life { Life, Snapshot }
import ./plan { Plan, Thickness, Wall }
import ./sea { Sea }
import ./sketches { Sketch }
import ./textbook

fn centered(weight_center: Vector, lift_center: Vector) -> Balance {
  Balance { weight: 1.0, lift: 1.0, weight_center, lift_center }
}

test "at rest, the lift is straight above the weight" (x: i8, y: i8, across: i8, up: i8) {
  weight = Vector { x: F64(x), y: F64(y) }
  offset = Vector { x: F64(across), y: F64(up) }
  at_rest = offset.rotated(centered(weight, weight + offset).swing())
  expect at_rest.x.is_near(0.0, 1e-9) and at_rest.y.is_near(offset.length(), 1e-9)
}

test "the tilt follows the two centers" {
  // An adult's mouth is at 180°, so its head points at 225°, which is level if up is at 315°.
  expect centered(Vector {}, Vector { x: 1.0, y: -1.0 }).tilt(144.0).is_near(0.0, 1e-9)
  expect centered(Vector {}, Vector { y: -1.0 }).tilt(144.0).is_near(45.0, 1e-9)
  expect centered(Vector {}, Vector { x: 1.0 }).tilt(144.0).is_near(-45.0, 1e-9)
}

test "a wall's weight grows in step with its thickness" (coil: Coil, wall: Wall) {
  var shell = Shell(coil)
  shell.seal(wall)
  room = shell.chambers[0].room
  thinnest = wall_weight(Room { ..room, wall: Wall { ..wall, thickness: 2 } }).amount
  expect thinnest > 0.0
  expect (wall_weight(room).amount / thinnest).is_near(F64(wall.thickness) / 2.0, 1e-9)
}

test "the swing agrees with the textbook, afloat or sinking" (coil: Coil, thickness: Thickness) {
  var shell = Shell(coil)
  for month in -30..=each(60, 80) by 5 { shell.seal(Wall { month, thickness }) }
  for _ in 0..2 { shell.pump(weigh(shell, 80.0).amount) }
  upward = textbook.hang(shell, 80).upward.rotated(Balance.of(shell, 80.0).swing())
  expect (upward.turns() * 360.0).is_near(90.0, 0.5)
}

fn expect_textbook_balance(now: Snapshot) {
  answer = textbook.hang(now.shell, now.month)
  expect now.balance.weight.is_near(answer.weight, answer.weight * 0.002)
  expect now.balance.lift.is_near(answer.lift, answer.weight * 0.002)

  // With no gas, the two centers can all but meet, and then the least error in either one turns the
  // line between them. So once they're within 1% of the shell's radius, they may be out of line by
  // the distance that half a degree is there.
  closeness = 0.01 * now.shell.coil.radius(mouth_at(F64(now.month))) / answer.arm
  expect degrees_apart(now.balance.tilt(F64(now.month)), answer.tilt) <= 0.5 * max(closeness, 1.0)
  expect degrees_apart(F64(now.tilt()), now.balance.tilt(F64(now.month))) <= 0.5
}

fn degrees_apart(one: F64, other: F64) -> F64 {
  ((one - other + 180.0).floor_mod(360.0) - 180.0).abs()
}

fn flooded_in_the_end(life: Life) -> Int {
  life.at(144).shell.chambers.count(chamber => chamber.crack is not none and chamber.gas == 0.0)
}

test "every month agrees with the textbook, with no chamber flooded, or one, or some, or all" {
  set_time_limit(120s)
  coil = Coil { widening: 30, tightness: 100 }
  (plan, sea, flooded) = each(
    (first_draft(:ancient), Sea.ancient, 0),
    (first_draft(:reef), Sea.reef, 1),
    (Plan(coil, 30, 10, 40), Sea.reef, 11),
    (Plan(Coil { widening: 45, tightness: 0 }, 48, 2, 2), Sea.twilight, 48),
  )
  life = Life(plan, sea)
  expect flooded_in_the_end(life) == flooded
  for now in life.months { expect_textbook_balance(now) }
}

test "any life agrees with the textbook at any age" (sketch: Sketch, sea: Sea, month: Month) {
  set_time_limit(120s)
  for now in Life(sketch.plan(), sea).months {
    if (now.month - month) % 24 == 0 { expect_textbook_balance(now) }
  }
}

test "a flooded shell whose centers all but meet still agrees with the textbook" {
  var plan = Plan(Coil { widening: 37, tightness: 2 }, 24, 13, 24)
  plan.remove_wall(0)
  life = Life(plan, :ancient)
  expect textbook.hang(life.at(95).shell, 95).arm < 0.1
  expect_textbook_balance(life.at(95))
}
