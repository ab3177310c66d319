// The plan that's being worked on. An edit shows at once, and `settle` then makes all the edits of
// one gesture into a single step for Undo, and saves them.
import json { Json }
import storage
import extra/undo { History }
import ../rules/age { Month }
import ../rules/coil { Coil }
import ../rules/examples { first_draft }
import ../rules/plan { Plan, Thickness, WallCount }
import ../rules/sea { Sea }

data Entry { sea: Sea, plan: Plan }
Entry is Json

data Notebook { sea: Sea = :reef, entries: List<Entry> = [] }
Notebook is Json

fn Notebook.plan(self, wanted: Sea) -> Plan {
  @entries.first_where(entry => entry.sea == wanted)?.plan else first_draft(wanted)
}

live notebook = storage.slot("notebook", Notebook {}, on.outside_change: follow_other_tab())

pub var sea: Sea = @notebook.value.sea
pub var plan: Plan = @notebook.value.plan(@sea)
pub var history = History<Plan>.new()
var settled: Plan = @plan
var chosen = @plan.walls.size - 2

// The id of the pointer that's dragging the selected wall.
pub var holder: Int? = none

// The plan may have lost walls since one was chosen.
pub live selected = @chosen.clamp(0, @plan.walls.size - 1)
pub live wall = @plan.walls[@selected]

pub fn select(index: Int) { @chosen = index }
pub fn set_coil(coil: Coil) { @plan.coil = coil }
pub fn move_wall(month: Int) { @plan.move_wall(@selected, month) }
pub fn set_thickness(thickness: Thickness) { @plan.set_thickness(@selected, thickness) }

pub fn lay_out(count: WallCount, inner: Thickness, outer: Thickness) {
  @plan = Plan(@plan.coil, count, inner, outer)
}

// Returns false if there's no room for it.
pub fn add_wall(month: Month) -> Bool {
  @chosen = @plan.add_wall(month) else return false
  true
}

pub fn remove_wall() {
  @plan.remove_wall(@selected)
  settle()
}

pub fn adopt(other: Plan) {
  @plan = other
  settle()
}

// What a pointer is over: a wall, or a place where one could be added.
pub type Target = wall(index: Int) | gap(month: Month)

// Starts to drag a wall, which is made first if need be. Returns false if it can't.
pub fn grab(target: Target, event: PointerEvent) -> Bool {
  if event.button != 0 or @holder is not none { return false }
  settle()
  match target {
    :wall(index) => select(index)
    :gap(month) => if not add_wall(month) { return false }
  }

  @holder = event.id
  true
}

pub fn release(event: PointerEvent) {
  if @holder == event.id { settle() }
}

// Takes back a drag that was interrupted.
pub fn abandon() {
  if @holder.take() is not none { @plan = @settled }
}

pub fn settle() {
  @holder = none
  if @plan == @settled { return }
  @history.record(@settled)
  save()
}

pub fn undo() {
  settle()
  if @history.undo(edit @plan) { save() }
}

pub fn redo() {
  settle()
  if @history.redo(edit @plan) { save() }
}

pub fn choose_sea(next: Sea) {
  if next == @sea { return }
  settle()
  @sea = next
  @notebook.change(it => it.sea = next)
  load()
}

fn save() {
  @settled = @plan
  entry = Entry { sea: @sea, plan: @plan }
  @notebook.change(it => it.entries = it.entries.filter(other => other.sea != entry.sea) + [entry])
}

fn load() {
  @holder = none
  @plan = @notebook.value.plan(@sea)
  @settled = @plan
  @history.clear()
}

fn follow_other_tab() {
  if @notebook.value.plan(@sea) != @settled { load() }
}
