// The plan that's being worked on. An edit shows at once, and `settle` then makes all the edits of
// one gesture into a single step for Undo, and saves them.
import storage
import widgets/toasts
import ../rules/age { Month }
import ../rules/coil { Coil }
import ../rules/notebook { Move, Notebook }
import ../rules/plan { Plan, Thickness, WallCount }
import ../rules/revision { Edit, before_life }
import ../rules/salvage { Salvage }
import ../rules/sea { Sea }
import ../rules/trail { Trail }
import ../rules/vector { Vector }

// A click may wander this many pixels before it counts as a drag.
pub const click_slack = 4.0

const notebook_key = "notebook"

data Grip { pointer: Int, start: Vector, chosen_before: Int, is_drag: Bool = false }

live notebook = storage.slot(
  notebook_key,
  Notebook {},
  from_text: text => Salvage.of(text)?.notebook,
  on.outside_change: follow_other_tab(),
)

pub var sea: Sea = @notebook.value.sea
pub var trail = Trail(@notebook.value.entry(@sea))
live settled = @trail.plan()

// A reload brings back the plan as it was last settled.
tested claim @settled == @notebook.value.entry(@sea).plan

// The settled plan with the edits of a gesture that hasn't ended.
var draft: Plan? = none
pub live plan: Plan = @draft else @settled

var chosen = @plan.walls.size - 2

// The pointer that has hold of the selected wall.
var holder: Grip? = none
pub live is_holding = @holder is not none

// The plan may have lost walls since one was chosen.
pub live selected = @chosen.clamp(0, @plan.walls.size - 1)
pub live wall = @plan.walls[@selected]

pub fn select(index: Int) { @chosen = index }

pub fn revise(change: Edit) {
  // An added wall takes the selected one's position.
  if change == :add { @chosen = @selected }
  @draft = revision.revise(@plan, @selected, before_life, change)
}

pub fn set_coil(coil: Coil) { change_draft(it => it.coil = coil) }
pub fn grade(inner: Thickness, outer: Thickness) { change_draft(it => it.grade(inner, outer)) }

pub fn lay_out(count: WallCount, inner: Thickness, outer: Thickness) {
  @draft = Plan(@plan.coil, count, inner, outer)
}

fn change_draft(change: fn(edit Plan)) {
  var changed = @plan
  change(edit changed)
  @draft = changed
}

// Returns false if there's no room for it.
fn add_wall(month: Month) -> Bool {
  var changed = @plan
  @chosen = changed.add_wall(month) else return false
  @draft = changed
  true
}

pub fn adopt(other: Plan) {
  settle()
  if @trail.advance(other, true) is some(move) { save(move) }
}

// Takes a change that was made to one wall in another scene, as if it had been made here.
pub fn take_revision(revised: Plan, index: Int) {
  @draft = revised
  select(index)
  settle()
}

// Whether this is still the plan that's saved for its sea, which another tab may have changed.
pub fn is_current(home: Sea, expected: Plan) -> Bool {
  // A tab that's been asleep may not have heard yet.
  @notebook.read_again()
  @sea == home and @notebook.value.entry(home).plan == expected
}

// What a pointer is over: a wall, or a place where one could be added.
pub type Target = wall(index: Int) | gap(month: Month)

// Starts to drag a wall, which is made first if need be. Returns false if it can't.
pub fn grab(target: Target, event: PointerEvent) -> Bool {
  if event.button != 0 or @holder is not none { return false }
  settle()
  chosen_before = @chosen
  match target {
    :wall(index) => select(index)
    :gap(month) => if not add_wall(month) { return false }
  }

  @holder = Grip { pointer: event.id, start: Vector { x: event.x, y: event.y }, chosen_before }
  true
}

// Follows a pointer as it moves, and returns whether it's dragging the selected wall.
pub fn track(event: PointerEvent) -> Bool {
  grip = @holder else return false
  if grip.pointer != event.id { return false }
  distance = (Vector { x: event.x, y: event.y } - grip.start).length()
  if not grip.is_drag and distance < click_slack { return false }
  @holder = Grip { ..grip, is_drag: true }
  true
}

pub fn release(event: PointerEvent) {
  if @holder?.pointer == event.id { settle() }
}

// Takes back a drag, and leaves its wall selected.
pub fn abandon() {
  if @holder.take() is not none { @draft = none }
}

// Takes back all of a gesture that wasn't meant for Plan, such as a touch that the browser has
// claimed for scrolling, or the second half of a double click.
pub fn cancel() {
  if @holder.take() is some(grip) { @chosen = grip.chosen_before }
  @draft = none
}

pub fn settle() {
  @holder = none
  changed = @draft.take() else return
  if @trail.advance(changed, false) is some(move) { save(move) }
}

pub fn undo() {
  settle()
  if @trail.undo() is some(move) { save(move) }
}

pub fn redo() {
  settle()
  if @trail.redo() is some(move) { save(move) }
}

pub fn choose_sea(next: Sea) {
  if next == @sea { return }
  settle()
  @sea = next
  @notebook.change(it => it.sea = next)
  load()
}

fn save(move: Move) {
  (home, latest) = (@sea, @settled)
  @notebook.change(it => it.keep(home, latest, move))
}

fn load() {
  @holder = none
  @draft = none
  @trail = Trail(@notebook.value.entry(@sea))
}

fn follow_other_tab() {
  if @notebook.value.entry(@sea).plan != @settled { load() }
  tell_of_losses()
}

task open_notebook { tell_of_losses() }

// Damaged text stays in the browser until the next save.
fn tell_of_losses() {
  text = Storage.get(:local, notebook_key) else return
  salvage = Salvage.of(text)
    else return warn("Your saved plans couldn't be read, so every sea starts afresh.")

  for lost in salvage.lost {
    warn("{lost.title}'s plan couldn't be read, so that sea is back at its first draft.")
  }
}

fn warn(text: Str) { toasts.show(text, kind: :warning, duration: 0s) }
