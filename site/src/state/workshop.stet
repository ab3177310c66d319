// The plan that's being worked on in Plan. An edit shows at once, and `settle` then saves all the
// edits of one gesture as a single step for Undo.
import ../rules/age { Month }
import ../rules/coil { Coil }
import ../rules/plan { Plan, Thickness, WallCount }
import ../rules/revision { Edit, before_life }
import ../rules/sea { Sea }
import ./grip
import ./saved_plans

// The saved plan with the edits of a gesture that hasn't ended.
var draft: Plan? = none

pub live plan: Plan = @draft else saved_plans.plan
pub live sea: Sea = saved_plans.sea

pub var chosen = @plan.walls.size - 2

// The plan may have lost walls since one was chosen.
pub live selected = @chosen.clamp(0, @plan.walls.size - 1)
pub live wall = @plan.walls[@selected]

pub fn select(index: Int) { @chosen = index }

pub fn revise(change: Edit) {
  // An added wall takes the selected one's position.
  if change == :add { @chosen = @selected }
  @draft = revision.revise(@plan, @selected, before_life, change)
}

// Adds a wall in any month, and selects it. Returns false if there's no room for it.
pub fn add_wall(month: Month) -> Bool {
  var changed = @plan
  @chosen = changed.add_wall(month) else return false
  @draft = changed
  true
}

pub fn set_coil(coil: Coil) { change_draft(it => it.coil = coil) }
pub fn grade(inner: Thickness, outer: Thickness) { change_draft(it => it.grade(inner, outer)) }

pub fn lay_out(count: WallCount, inner: Thickness, outer: Thickness) {
  @draft = Plan(@plan.coil, count, inner, outer)
}

fn change_draft(change: fn(edit Plan)) {
  var changed = @plan
  change(edit changed)
  @draft = changed
}

pub fn settle() {
  grip.let_go()
  if @draft.take() is some(changed) { saved_plans.change_plan(changed) }
}

// Ends a gesture without its edits.
pub fn drop_draft() {
  grip.let_go()
  @draft = none
}

// Takes back all of a gesture that wasn't meant for Plan, such as a touch that the browser has
// claimed for scrolling, or the second half of a double click.
pub fn cancel() {
  grip.restore_choice()
  drop_draft()
}

// Takes a change that was made to one wall in another scene, as if it had been made here.
pub fn take_revision(revised: Plan, index: Int) {
  @draft = revised
  select(index)
  settle()
}

pub fn replace_plan(other: Plan) {
  settle()
  saved_plans.replace_plan(other)
}

pub fn undo() {
  settle()
  saved_plans.undo()
}

pub fn redo() {
  settle()
  saved_plans.redo()
}

pub fn choose_sea(next: Sea) {
  if next == @sea { return }
  settle()
  saved_plans.choose_sea(next)
}
