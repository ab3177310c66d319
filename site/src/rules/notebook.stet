// What's saved in the browser from one visit to the next. That's each sea's plan, and the plans
// that it has kept so that Undo can still reach them once a tab has forgotten its steps.
import json { Json }
import ./examples { first_draft, worked_example }
import ./plan { Plan }
import ./sea { Sea }

const most_kept = 50

pub type MoveKind =
  | change   // A small change is made, undone or redone.
  | replace  // Another plan is put in whole.
  | revisit  // Undo or Redo goes past a replacement or a reload.

// How a sea's plan gives way to another, and the `plan` and `was_kept` that its Entry then has.
pub data Move { kind: MoveKind, plan: Plan, was_kept: Bool = false }

// `kept` is in order, oldest first.
//
// `was_kept` says that `plan` has already had its turn to be kept. Looking at such a plan mustn't
// make it the newest, and `kept` can't always tell, since 50 newer ones may have pushed it out
// while a tab's steps still led to it. So the fact goes wherever the plan does, and outlasts a
// reload.
pub data Entry { sea: Sea, plan: Plan, kept: List<Plan> = [], was_kept: Bool = false }

// People's browsers hold these two under their first names.
pub Entry is Json {
  kept as "set_aside"
  was_kept as "is_revisited"
}

pub fn Entry.go_to(edit self, move: Move) {
  spec was = old @plan
  spec before = old @kept
  spec is_own = was != first_draft(old @sea) and was != worked_example(old @sea)
  spec is_old = old @was_kept or before.has(was)
  claim @plan == move.plan and @was_kept == move.was_kept and @sea == old @sea

  // A small change takes no place, and looking at a plan doesn't make it newer.
  claim if is_own and (move.kind == :replace or (move.kind == :revisit and not is_old)) {
    @kept.last() == was
  } else {
    @kept == before
  }

  // A plan goes only when its sea has 50 newer ones.
  claim every index, plan in before {
    @kept.has(plan)
      or (@kept.size >= 50
        and every other in @kept { other == was or before[index + 1..].has(other) })
  }

  claim if before.size < 50 {
    every plan in before { @kept.has(plan) }
  }

  // Going back to a kept plan may leave days of work behind, so that's kept in turn.
  leaves_work = move.kind == :revisit and not @was_kept and not @kept.has(@plan)

  // A ready-made plan is only ever a click away.
  is_ready_made = @plan == first_draft(@sea) or @plan == worked_example(@sea)
  if (move.kind == :replace or leaves_work) and not is_ready_made {
    @kept = @kept.filter(other => other != @plan)
    if @kept.size >= most_kept { _ = @kept.remove(0) }
    @kept.push(@plan)
  }

  @plan = move.plan
  @was_kept = move.was_kept
}

pub data Notebook { sea: Sea = :reef, entries: List<Entry> = [] }
pub Notebook is Json

pub fn Notebook.entry(self, sea: Sea) -> Entry {
  @entries.first_where(entry => entry.sea == sea) else Entry { sea, plan: first_draft(sea) }
}

pub fn Notebook.record(edit self, sea: Sea, move: Move) {
  var entry = @entry(sea)
  entry.go_to(move)
  @entries = @entries.filter(other => other.sea != sea) + [entry]
}
