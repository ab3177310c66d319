// A tab's steps for Undo and Redo in one sea. Each move says how the notebook is to take it.
import extra/undo { History }
import ./notebook { Entry, Move }
import ./plan { Plan }

// `is_small` says that the plan is a small change of the one before it, and `was_kept` that it has
// been set aside at some time.
data Step { plan: Plan, is_small: Bool = false, was_kept: Bool = false }

pub type Trail { now: Step, history: History<Step> }

// A tab that has forgotten its steps has one for each of the other plans that are kept.
pub fn Trail.new(entry: Entry) -> Trail {
  var history = History<Step>.new()
  for plan in entry.set_aside {
    if plan != entry.plan { history.record(Step { plan, was_kept: true }) }
  }

  Trail { now: Step { plan: entry.plan, was_kept: entry.is_revisited }, history }
}

pub fn Trail.plan(self) -> Plan { @now.plan }
pub fn Trail.can_undo(self) -> Bool { @history.can_undo() }
pub fn Trail.can_redo(self) -> Bool { @history.can_redo() }

// Returns none if that's the plan already.
pub fn Trail.advance(edit self, next: Plan, is_adopted: Bool) -> Move? {
  if next == @now.plan { return none }
  if is_adopted { @now.was_kept = true }
  @history.record(@now)
  @now = Step { plan: next, is_small: not is_adopted }
  if is_adopted { :replace } else { :change }
}

pub fn Trail.undo(edit self) -> Move? {
  if not @can_undo() { return none }
  is_small = @now.is_small
  if not is_small { @now.was_kept = true }
  @history.undo(edit @now)
  @arrival(is_small)
}

pub fn Trail.redo(edit self) -> Move? {
  if @history.redo(edit @now) { @arrival(@now.is_small) } else { none }
}

fn Trail.arrival(self, is_small: Bool) -> Move {
  if not is_small { :revisit } else if @now.was_kept { :change_to_kept } else { :change }
}
