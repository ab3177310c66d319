// The wall that's being looked at or changed in a paused life. An edit shows in the controls at
// once, and `settle` then makes all the edits of one gesture to the sea's plan and to the life.
import ../rules/plan { Plan }
import ../rules/revision { Edit }
import ./playback
import ./workshop

var chosen: Int? = none

// The life's plan with the edits of a gesture that hasn't ended.
var draft: Plan? = none

// This isn't the workshop's plan, which another tab may have changed.
pub live plan: Plan = @draft else playback.life.plan

// The chosen wall may have been the last, and have been removed.
pub live selected = if @chosen is some(index) {
  min(index, @plan.walls.size - 1)
} else {
  revision.next_wall(@plan, playback.month)
}

pub fn select(index: Int) {
  settle()
  @chosen = index
}

pub fn revise(change: Edit) {
  // The controls stay at this position, which is also where an added wall goes.
  @chosen = @selected
  @draft = revision.revise(@plan, @selected, playback.month, change)
}

pub fn settle() {
  revised = @draft.take() else return
  if revised == playback.life.plan or not playback.allows_change() { return }
  workshop.take_revision(revised, @selected)
  playback.grow()
}

pub fn cancel() { @draft = none }

// This has to come before the age or the scene changes, since a draft is only right for its age.
pub fn leave() {
  settle()
  @chosen = none
}
