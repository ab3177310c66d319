// What's kept in the browser from one visit to the next.
import json { Json }
import ./examples { first_draft, worked_example }
import ./plan { Plan }
import ./sea { Sea }

const most_set_aside = 50

// How a sea's plan gives way to another.
pub type Move =
  | change          // A small change is made, undone or redone.
  | change_to_kept  // Undoing or redoing one leads to a plan that was once set aside.
  | replace         // Another plan is put in whole.
  | revisit         // Undo or Redo goes past a replacement or a reload.

// `set_aside` has the plans that were replaced whole, oldest first, so that Undo can still reach
// them once a tab has forgotten its steps. If `is_revisited`, then `plan` is one of those, or was
// until 50 newer ones pushed it out.
pub data Entry { sea: Sea, plan: Plan, set_aside: List<Plan> = [], is_revisited: Bool = false }
pub Entry is Json

pub fn Entry.go_to(edit self, next: Plan, move: Move) {
  spec was = old @plan
  spec before = old @set_aside
  spec is_own = was != first_draft(old @sea) and was != worked_example(old @sea)
  spec is_old = old @is_revisited or before.has(was)
  claim @plan == next and @sea == old @sea

  // A small change takes no place, and looking at a plan doesn't make it newer.
  claim if is_own and (move == :replace or (move == :revisit and not is_old)) {
    @set_aside.last() == was
  } else {
    @set_aside == before
  }

  // A plan goes only when its sea has 50 newer ones.
  claim every index, plan in before {
    @set_aside.has(plan)
      or (@set_aside.size >= 50
        and every other in @set_aside { other == was or before[index + 1..].has(other) })
  }

  claim if before.size < 50 {
    every plan in before { @set_aside.has(plan) }
  }

  // Going back to a plan that was set aside may leave days of work behind, so that's kept in turn.
  leaves_work = move == :revisit and not @is_revisited and not @set_aside.has(@plan)

  // A ready-made plan is only ever a click away.
  is_ready_made = @plan == first_draft(@sea) or @plan == worked_example(@sea)
  if (move == :replace or leaves_work) and not is_ready_made {
    @set_aside = @set_aside.filter(other => other != @plan)
    if @set_aside.size >= most_set_aside { _ = @set_aside.remove(0) }
    @set_aside.push(@plan)
  }

  @plan = next
  @is_revisited = move is :revisit | :change_to_kept
}

pub data Notebook { sea: Sea = :reef, entries: List<Entry> = [] }
pub Notebook is Json

pub fn Notebook.entry(self, sea: Sea) -> Entry {
  @entries.first_where(entry => entry.sea == sea) else Entry { sea, plan: first_draft(sea) }
}

pub fn Notebook.keep(edit self, sea: Sea, plan: Plan, move: Move) {
  var entry = @entry(sea)
  entry.go_to(plan, move)
  @entries = @entries.filter(other => other.sea != sea) + [entry]
}
