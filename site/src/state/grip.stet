// The pointer that has hold of Plan's selected wall. A grip lasts no longer than its gesture, so
// the workshop lets go of it however that ends.
import ../rules/pointing { Target, click_slack }
import ../rules/vector { Vector }
import ./workshop

data Grip { pointer: Int, start: Vector, chosen_before: Int, is_drag: Bool = false }

var holder: Grip? = none
pub live is_holding = @holder is not none

// Starts to drag a wall, which is made first if need be. Returns false if it can't.
pub fn grab(target: Target, event: PointerEvent) -> Bool {
  if event.button != 0 or @is_holding { return false }
  workshop.settle()
  chosen_before = workshop.chosen
  match target {
    :wall(index) => workshop.select(index)
    :gap(month) => if not workshop.add_wall(month) { return false }
  }

  @holder = Grip { pointer: event.id, start: Vector { x: event.x, y: event.y }, chosen_before }
  true
}

// Follows a pointer as it moves, and returns whether it's dragging the selected wall.
pub fn track(event: PointerEvent) -> Bool {
  grip = @holder else return false
  if grip.pointer != event.id { return false }
  distance = (Vector { x: event.x, y: event.y } - grip.start).length()
  if not grip.is_drag and distance < click_slack { return false }
  @holder = Grip { ..grip, is_drag: true }
  true
}

pub fn release(event: PointerEvent) {
  if @holder?.pointer == event.id { workshop.settle() }
}

// Takes back a drag, and leaves its wall selected.
pub fn abandon() {
  if @is_holding { workshop.drop_draft() }
}

pub fn let_go() { @holder = none }

// Goes back to the wall that was chosen before the pointer took hold.
pub fn restore_choice() {
  if @holder is some(grip) { workshop.select(grip.chosen_before) }
}
