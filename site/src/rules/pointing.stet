// What a pointer means by where it is on a canvas. Distances are in pixels.
import ./age { Month }

// A click may wander this far before it counts as a drag.
pub const click_slack = 4.0

// A pointer is over a wall if it's this near.
pub const grab_distance = 9.0

// What a pointer is over: a wall, or a place where one could be added.
pub type Target = wall(index: Int) | gap(month: Month)

// Takes a pointer's distance from each wall, and returns the position of the one that it's over.
pub fn nearest_wall(distances: [F64]) -> Int? {
  least = try distances.min()
  if least <= grab_distance { distances.find(least) } else { none }
}

expect nearest_wall([8.0, 3.0, 3.0]) == 1
expect nearest_wall([20.0, 9.0]) == 1 and nearest_wall([20.0, 9.5]) is none
