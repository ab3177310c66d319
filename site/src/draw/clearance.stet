// Keeps lines away from writing. Points and lengths are in pixels.
import ../rules/vector { Vector }
import ./paint { at }

// An upright rectangle, which reaches `half` each way from its center.
pub data Patch { center: Vector, half: Vector }

pub fn Patch.grown(self, margin: F64) -> Patch {
  Patch { ..self, half: @half + at(margin, margin) }
}

pub fn Patch.has(self, point: Vector) -> Bool {
  @overlaps(Patch { center: point, half: Vector {} })
}

pub fn Patch.overlaps(self, other: Patch) -> Bool {
  (apart, reach) = (other.center - @center, other.half + @half)
  apart.x.abs() < reach.x and apart.y.abs() < reach.y
}

pub fn Patch.is_crossed_by(self, line: [Vector]) -> Bool {
  for index in 1..line.size {
    half = (line[index] - line[index - 1]) / 2.0
    middle = line[index] - half
    if not @overlaps(Patch { center: middle, half: at(half.x.abs(), half.y.abs()) }) { continue }

    // It's near enough, so it crosses unless all four corners are on one side of it.
    apart = middle - @center
    if (apart.x * half.y - apart.y * half.x).abs()
        <= @half.x * half.y.abs() + @half.y * half.x.abs() {
      return true
    }
  }

  false
}

// Finds a line from `start` to `goal` that crosses as few patches as it can, and returns the point
// inside `bounds` where it bends, if it has to. It takes the slightest bend that's clear.
pub fn detour(start: Vector, goal: Vector, patches: [Patch], bounds: Patch) -> Vector? {
  avoidable = patches.filter(it => not it.has(start) and not it.has(goal))
  var best: Vector? = none, fewest = avoidable.count(it => it.is_crossed_by([start, goal]))
  way = goal - start
  aside = at(-way.y, way.x) / max(way.length(), 1.0)
  for step in 1..=16 {
    for share in [0.5, 0.3, 0.7, 0.15, 0.85, 0.0, 1.0] {
      for side in [6.0, -6.0] {
        if fewest == 0 { return best }
        bend = start + way * share + aside * (side * F64(step))
        if not bounds.has(bend) { continue }
        crossed = avoidable.count(it => it.is_crossed_by([start, bend, goal]))
        if crossed < fewest {
          best = bend
          fewest = crossed
        }
      }
    }
  }

  best
}
