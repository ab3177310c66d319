import ./paint { curve }

const everywhere = Patch { center: Vector {}, half: Vector { x: 1000.0, y: 1000.0 } }
const word = Patch { center: Vector { x: 100.0 }, half: Vector { x: 17.0, y: 6.0 } }

test "a line crosses a patch just when one of its points is in it" (
  x: i8,
  y: i8,
  to_x: i8,
  to_y: i8,
) {
  (from, to) = (at(F64(x), F64(y)), at(F64(to_x), F64(to_y)))
  patch = Patch { center: at(5.0, -3.0), half: at(40.0, 15.0) }
  points = curve(1000, share => from + (to - from) * share)
  if patch.is_crossed_by([from, to]) {
    expect points.any(point => patch.grown(0.5).has(point))
  } else {
    expect not points.any(point => patch.grown(-0.01).has(point))
  }
}

test "a line bends only to get round a word, and only within its bounds" {
  (start, goal) = (Vector {}, at(200.0, 0.0))
  expect detour(start, at(200.0, 50.0), [word], everywhere) is none
  expect detour(start, goal, [word], everywhere) == at(100.0, 12.0)
  above = Patch { center: at(100.0, -50.0), half: at(100.0, 50.0) }
  expect detour(start, goal, [word], above) == at(100.0, -12.0)
}
