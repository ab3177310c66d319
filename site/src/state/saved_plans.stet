// The chosen sea's plan as it's saved in the browser, with this tab's steps for Undo. Each step is
// saved as it's taken. Go through the workshop to take one, since it may have a gesture to end
// first.
import storage
import ../rules/notebook { Move, Notebook }
import ../rules/plan { Plan }
import ../rules/salvage { Salvage }
import ../rules/sea { Sea }
import ../rules/trail { Trail }
import ./damage_notice { tell_of_losses }
import ./workshop

const notebook_key = "notebook"

live notebook = storage.slot(
  notebook_key,
  Notebook {},
  from_text: text => Salvage.of(text)?.notebook,
  on.outside_change: follow_other_tab(),
)

pub var sea: Sea = @notebook.value.sea
pub var trail = Trail(@notebook.value.entry(@sea))
pub live plan: Plan = @trail.plan()

// A reload brings back the plan as it was last settled.
tested claim @plan == @notebook.value.entry(@sea).plan

task open_notebook { tell_of_losses(notebook_key) }

pub fn change_plan(next: Plan) { save(@trail.change(next)) }
pub fn replace_plan(next: Plan) { save(@trail.replace(next)) }
pub fn undo() { save(@trail.undo()) }
pub fn redo() { save(@trail.redo()) }

pub fn choose_sea(next: Sea) {
  @sea = next
  @notebook.change(it => it.sea = next)
  load()
}

// Whether this is still the plan that's saved for its sea, which another tab may have changed.
pub fn is_current(home: Sea, expected: Plan) -> Bool {
  // A tab that's been asleep may not have heard yet.
  @notebook.read_again()
  @sea == home and @notebook.value.entry(home).plan == expected
}

fn save(made: Move?) {
  move = made else return
  home = @sea
  @notebook.change(it => it.record(home, move))
}

fn load() { @trail = Trail(@notebook.value.entry(@sea)) }

fn follow_other_tab() {
  if @notebook.value.entry(@sea).plan != @plan {
    workshop.drop_draft()
    load()
  }

  tell_of_losses(notebook_key)
}
