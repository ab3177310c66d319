import ./age { Month }

test "every adult is the same size" (coil: Coil) {
  expect coil.radius(mouth_at(144.0)).is_near(120.0, 1e-9)
}

test "a tight coil's whorls touch, and a loose one's are a tube apart" (widening: Widening) {
  tight = Coil { widening, tightness: 100 }
  expect tight.section(3.0).inner == tight.section(2.0).outer
  loose = Coil { widening, tightness: 0 }
  gap = loose.section(3.0).inner - loose.section(2.0).outer
  expect gap.is_near(loose.section(3.0).width(), 1e-9)
}

test "the back of the body only moves forward, and stays inside" (coil: Coil, month: Month) {
  time = F64(month)
  expect 0.0 < coil.rear_at(time - 1.0) < coil.rear_at(time) < mouth_at(time)
}

// Finds the space in the upper half of the last whorl by counting the cubes that lie in it.
fn count_cubes(coil: Coil) -> Bulk {
  var total = Bulk {}
  for column in -120..120 {
    for row in 0..120 {
      point = Vector { x: F64(column) + 0.5, y: F64(row) + 0.5 }
      section = coil.section(3.0 + point.turns())
      chord = (section.outer - point.length()) * (point.length() - section.inner)
      if chord > 0.0 { total += Bulk.at(point, 2.0 * chord.sqrt()) }
    }
  }

  total
}

test "the tube's space and its center agree with a count of cubes" {
  coil = each(Coil { widening: 30, tightness: 100 }, Coil { widening: 42, tightness: 20 })
  (swept, counted) = (coil.space(3.0, 3.5), count_cubes(coil))
  expect (swept.amount / counted.amount).is_near(1.0, 0.002)
  expect (swept.center() - counted.center()).length() < 0.1
}
