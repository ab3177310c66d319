// What a pointer means by where it is on a canvas. Distances are in pixels.
import ./age { Month }

// A click may wander this far before it counts as a drag.
pub const click_slack = 4.0

// What a pointer is over: a wall, or a place where one could be added.
pub type Target = wall(index: Int) | gap(month: Month)
