// The textbook's way to a shell's balance, which the tests compare the rules with. It weighs
// everything in air, ballast included, and hangs the center of mass under the center of the water
// that's displaced. From the rules it takes only the tube's outline, where the back of the body is,
// and each chamber's wall and share of gas. Every volume, weight and center is its own.
import math { pi, tau }
import ./coil { Coil }
import ./plan { Wall }
import ./shell { Shell }
import ./vector { Bulk, Vector, polar }

// In grams for each cubic millimeter. Nacre lies outside the tube's space, so it displaces water of
// its own, which is taken off here.
const water = 0.001025
const flesh = 0.001065
const nacre = 0.002625 - water

// `weight` and `lift` are grams under water, and `tilt` is in degrees, give or take whole turns.
// `arm` is how many millimeters of lever that weight has, to right a shell that's on its side.
pub data Answer { weight: F64, lift: F64, upward: Vector, arm: F64, tilt: F64 }

pub fn hang(shell: Shell, month: Int) -> Answer {
  coil = shell.coil
  (rear, mouth) = (coil.rear_at(F64(month)), 1.5 + F64(month) / 72.0)
  body = inside(coil, rear, mouth)
  var mass = body * flesh + skin(coil, mouth) * nacre, displaced = body, gas = 0.0, sealed_to = 0.0
  for chamber in shell.chambers {
    end = coil.rear_at(F64(chamber.room.wall.month))
    space = inside(coil, sealed_to, end)
    mass += space * ((1.0 - chamber.gas) * water) + dome(coil, chamber.room.wall) * nacre
    displaced += space
    gas += space.amount * chamber.gas
    sealed_to = end
  }

  unsealed = inside(coil, sealed_to, rear)
  mass += unsealed * water
  displaced += unsealed
  upward = displaced.center() - mass.center()
  weight = mass.amount - (displaced.amount - gas) * water
  Answer {
    weight,
    lift: gas * water,
    upward,
    arm: upward.length() * mass.amount / weight,
    // The head points 45° ahead of the mouth, and level is 90° short of straight up.
    tilt: (mouth * 360.0 + 45.0) - (upward.turns() * 360.0 - 90.0),
  }
}

// A hemisphere's area is twice that of the disk that it stands on.
fn dome(coil: Coil, wall: Wall) -> Bulk {
  cut = coil.section(coil.rear_at(F64(wall.month)))
  radius = (cut.outer - cut.inner) / 2.0
  thickness = 2.0 * radius * F64(wall.thickness) / 1000.0
  Bulk.at(polar(cut.inner + radius, cut.turns), 2.0 * pi * radius * radius * thickness)
}

// A disk is as good as two rings that each have half of its area.
fn inside(coil: Coil, from: F64, to: F64) -> Bulk {
  threads(coil, from, to, 0.25.sqrt(), (radius, _) => pi * radius * radius / 2.0)
    + threads(coil, from, to, 0.75.sqrt(), (radius, _) => pi * radius * radius / 2.0)
}

fn skin(coil: Coil, mouth: F64) -> Bulk {
  threads(coil, 0.0, mouth, 1.0, (radius, outer) => tau * radius * 0.021 * (outer * radius).sqrt())
}

// Adds up six threads that run along the tube, evenly spaced on a ring that's `share` as wide as
// it. `area` gives their joint cross section, from the tube's radius and the whorl's.
fn threads(coil: Coil, from: F64, to: F64, share: F64, area: fn(F64, F64) -> F64) -> Bulk {
  count = ((to - from) * 200.0).ceil().to_int_clamped(1, 1000)
  step = (to - from) / F64(count)
  var total = Bulk {}
  for index in 0..count {
    cut = coil.section(from + (F64(index) + 0.5) * step)
    radius = (cut.outer - cut.inner) / 2.0
    for offset in [1.0, 0.5, -0.5, -1.0, -0.5, 0.5] {
      reach = cut.inner + radius * (1.0 + share * offset)
      total += Bulk.at(polar(reach, cut.turns), area(radius, cut.outer) / 6.0 * reach * step * tau)
    }
  }

  total
}
