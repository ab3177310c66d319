// The first wall is safe to 250 m, and the second to 500 m.
fn two_chambers() -> Shell {
  var shell = Shell(Coil { widening: 30, tightness: 100 })
  shell.seal(Wall { month: 60, thickness: 10 })
  shell.seal(Wall { month: 70, thickness: 20 })
  shell
}

fn percent_gas(shell: Shell) -> List<F64> { shell.chambers.map(it => (it.gas * 100.0).round()) }

test "each room starts where the last one ended, and is sealed full of water" {
  shell = two_chambers()
  expect shell.chambers[0].room.from == 0.0
  expect shell.chambers[1].room.from == shell.chambers[0].room.to
  expect shell.lift().amount == 0.0
}

test "a chamber takes two months to drain" {
  var shell = two_chambers()
  for expected in [50.0, 100.0, 100.0] {
    shell.pump(1000.0)
    expect percent_gas(shell) == [expected, expected]
  }
}

test "water that isn't needed for lift stays in the newest chamber" {
  var shell = two_chambers()
  weight = shell.chambers[0].room.space.amount * sea_water * 0.3
  shell.pump(weight)
  shell.pump(weight)
  expect percent_gas(shell) == [30.0, 0.0]
}

test "a chamber holds at its safe depth, and cracks a meter below it" {
  var shell = two_chambers()
  shell.dive(80, 250)
  expect shell.chambers.all(chamber => chamber.crack is none)
  shell.dive(81, 251)
  expect shell.chambers[0].crack == Crack { month: 81, depth: 251 }
  expect shell.chambers[1].crack is none
}

test "a cracked chamber floods, and is never drained again" {
  var shell = two_chambers()
  shell.pump(1000.0)
  shell.dive(80, 300)
  shell.pump(1000.0)
  shell.pump(1000.0)
  expect percent_gas(shell) == [0.0, 100.0]
}
