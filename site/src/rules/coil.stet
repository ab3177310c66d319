// The shell's shape: a round tube that winds counterclockwise, with y pointing up. Lengths are in
// millimeters, and a place along the tube is given in turns from its tip.
import json { Json }
import math { pi, tau }
import ./age { last_month }
import ./vector { Bulk, Vector, polar }

pub const adult_radius = 120.0
pub const adult_turns = 3.5
const months_per_turn = 72.0

// The body reaches back to where the coil has this share of the radius that it has at the mouth.
const body_reach = 0.64

// How thick the outer shell is, as a share of the size of the whorl there.
const casing_share = 0.021
const slices_per_turn = 48.0

pub const least_widening = 20
pub const most_widening = 45
pub const loosest = 0
pub const tightest = 100

// How many times wider each turn is than the one before, in tenths.
pub type Widening = Int where least_widening <= it <= most_widening

// At its tightest the whorls touch. At its loosest the gap between them is as wide as the tube.
pub type Tightness = Int where loosest <= it <= tightest

pub fn widening_text(widening: Widening) -> Text { "{widening / 10}.{widening % 10}× each turn" }

pub fn tightness_text(tightness: Tightness) -> Text {
  if tightness == tightest { "whorls touch" } else { "{tightness}%" }
}

pub data Coil { widening: Widening, tightness: Tightness }
pub Coil is Json

// A cut across the tube, whose edges are at two distances from the coil's axis.
pub data Section { turns: F64, inner: F64, outer: F64 }

pub fn Section.width(self) -> F64 { @outer - @inner }
pub fn Section.middle(self) -> F64 { (@inner + @outer) / 2.0 }
pub fn Section.area(self) -> F64 { pi * @width() * @width() / 4.0 }
pub fn Section.casing(self) -> F64 { casing_share * (@outer * @width() / 2.0).sqrt() }

// The point that's a share of the way from the inner edge to the outer one.
pub fn Section.across(self, share: F64) -> Vector { polar(@inner + @width() * share, @turns) }

// Where the shell's opening is at a time, in months.
pub fn mouth_at(time: F64) -> F64 { adult_turns - (F64(last_month) - time) / months_per_turn }

pub fn Coil.growth(self) -> F64 { F64(@widening) / 10.0 }

// This is a logarithmic spiral, less a constant so that it starts at the axis. That makes a young
// shell flare faster than an old one, and so each age has a balance of its own.
pub fn Coil.radius(self, turns: F64) -> F64 {
  adult_radius * (@growth().pow(max(turns, 0.0)) - 1.0) / (@growth().pow(adult_turns) - 1.0)
}

pub fn Coil.section(self, turns: F64) -> Section {
  (outer, beneath) = (@radius(turns), @radius(turns - 1.0))
  gap = F64(tightest - @tightness) / 200.0
  Section { turns, inner: beneath + gap * (outer - beneath), outer }
}

// Where the back of the body is at a time, which is where a wall that's built then stands.
pub fn Coil.rear_at(self, time: F64) -> F64 {
  (1.0 + body_reach * (@growth().pow(mouth_at(time)) - 1.0)).ln() / @growth().ln()
}

// The space inside a stretch of the tube, in cubic millimeters.
pub fn Coil.space(self, from: F64, to: F64) -> Bulk {
  @sweep(from, to, 1.0 / 16.0, section => section.area())
}

// The outer shell round a stretch of the tube, in cubic millimeters.
pub fn Coil.casing(self, from: F64, to: F64) -> Bulk {
  @sweep(from, to, 1.0 / 8.0, section => pi * section.width() * section.casing())
}

// Adds up thin wedges. A wedge is thicker at its outer edge, so its center lies beyond the middle
// of the tube. `spread` says by how much, and is 1/16 for a disk and 1/8 for a ring.
fn Coil.sweep(self, from: F64, to: F64, spread: F64, area: fn(Section) -> F64) -> Bulk {
  count = ((to - from) * slices_per_turn).ceil().to_int_clamped(1, 1000)
  step = (to - from) / F64(count)
  var total = Bulk {}
  for index in 0..count {
    section = @section(from + (F64(index) + 0.5) * step)
    (middle, width) = (section.middle(), section.width())
    center = polar(middle + spread * width * width / middle, section.turns)
    total += Bulk.at(center, area(section) * middle * step * tau)
  }

  total
}
