// What's kept in the browser from one visit to the next.
import json { Json }
import ./examples { first_draft, worked_example }
import ./plan { Plan }
import ./sea { Sea }

const most_set_aside = 50

// How a sea's plan gives way to another.
pub type Move = change | replace

// `set_aside` has the plans that were replaced whole, oldest first, so that Undo can still reach
// them once a tab has forgotten its steps.
pub data Entry { sea: Sea, plan: Plan, set_aside: List<Plan> = [] }
pub Entry is Json

// Puts in a plan that isn't an edit of the one that's there.
pub fn Entry.replace(edit self, next: Plan) {
  spec was = old @plan
  claim @plan == next and @sea == old @sea
  claim was == first_draft(@sea) or was == worked_example(@sea) or @set_aside.has(was)
  claim if old @set_aside.size < 50 {
    every plan in old @set_aside { @set_aside.has(plan) }
  }

  // A ready-made plan is only ever a click away.
  if @plan != first_draft(@sea) and @plan != worked_example(@sea) {
    @set_aside = @set_aside.filter(other => other != @plan)
    if @set_aside.size >= most_set_aside { _ = @set_aside.remove(0) }
    @set_aside.push(@plan)
  }

  @plan = next
}

pub data Notebook { sea: Sea = :reef, entries: List<Entry> = [] }
pub Notebook is Json

pub fn Notebook.entry(self, sea: Sea) -> Entry {
  @entries.first_where(entry => entry.sea == sea) else Entry { sea, plan: first_draft(sea) }
}

pub fn Notebook.keep(edit self, sea: Sea, plan: Plan, move: Move) {
  var entry = @entry(sea)

  // Going back to a plan that was set aside may leave days of work behind, so that's kept in turn.
  if move == :replace or entry.set_aside.has(plan) {
    entry.replace(plan)
  } else {
    entry.plan = plan
  }

  @entries = @entries.filter(other => other.sea != sea) + [entry]
}
