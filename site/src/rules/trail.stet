// A tab's steps for Undo and Redo in one sea. Each method that moves says how, for the notebook to
// record, or returns none if there was nowhere to go.
import extra/undo { History }
import ./notebook { Entry, Move, MoveKind }
import ./plan { Plan }

// `is_small` says that the plan is a small change of the one before it. For `was_kept`, see Entry.
data Step { plan: Plan, is_small: Bool = false, was_kept: Bool = false }

pub type Trail { now: Step, history: History<Step> }

// A tab that has forgotten its steps has one for each of the other plans that are kept.
pub fn Trail.new(entry: Entry) -> Trail {
  var history = History<Step>.new()
  for plan in entry.kept {
    if plan != entry.plan { history.record(Step { plan, was_kept: true }) }
  }

  Trail { now: Step { plan: entry.plan, was_kept: entry.was_kept }, history }
}

pub fn Trail.plan(self) -> Plan { @now.plan }
pub fn Trail.can_undo(self) -> Bool { @history.can_undo() }
pub fn Trail.can_redo(self) -> Bool { @history.can_redo() }

pub fn Trail.change(edit self, next: Plan) -> Move? {
  if next == @now.plan { return none }
  @history.record(@now)
  @now = Step { plan: next, is_small: true }
  @arrive_by(:change)
}

pub fn Trail.replace(edit self, next: Plan) -> Move? {
  if next == @now.plan { return none }
  @history.record(Step { ..@now, was_kept: true })
  @now = Step { plan: next }
  @arrive_by(:replace)
}

pub fn Trail.undo(edit self) -> Move? {
  if not @can_undo() { return none }
  kind = @now.crossing()
  if kind == :revisit { @now.was_kept = true }
  @history.undo(edit @now)
  @arrive_by(kind)
}

pub fn Trail.redo(edit self) -> Move? {
  if @history.redo(edit @now) { @arrive_by(@now.crossing()) } else { none }
}

// What it is for Undo or Redo to go between this step and the one before it.
fn Step.crossing(self) -> MoveKind {
  if @is_small { :change } else { :revisit }
}

fn Trail.arrive_by(self, kind: MoveKind) -> Move {
  Move { kind, plan: @now.plan, was_kept: @now.was_kept }
}
