// A tab's steps for Undo and Redo in one sea. Each move says how the notebook is to take it.
import extra/undo { History }
import ./notebook { Entry, Move }
import ./plan { Plan }

pub type Trail { pub readonly plan: Plan, history: History<Plan> }

// A tab that has forgotten its steps has one for each of the other plans that are kept.
pub fn Trail.new(entry: Entry) -> Trail {
  var history = History<Plan>.new()
  for earlier in entry.set_aside {
    if earlier != entry.plan { history.record(earlier) }
  }

  Trail { plan: entry.plan, history }
}

pub fn Trail.can_undo(self) -> Bool { @history.can_undo() }
pub fn Trail.can_redo(self) -> Bool { @history.can_redo() }

// Returns none if that's the plan already.
pub fn Trail.advance(edit self, next: Plan, is_adopted: Bool) -> Move? {
  if next == @plan { return none }
  @history.record(@plan)
  @plan = next
  if is_adopted { :replace } else { :change }
}

pub fn Trail.undo(edit self) -> Move? {
  if @history.undo(edit @plan) { :change } else { none }
}

pub fn Trail.redo(edit self) -> Move? {
  if @history.redo(edit @plan) { :change } else { none }
}
