import ./coil { Coil }
import ./examples { first_draft }
import ./notebook { Notebook }

// Number 0 is the first draft, and the others are a person's own.
fn numbered(number: Int) -> Plan {
  if number == 0 { return first_draft(:reef) }
  Plan(Coil { widening: 20 + number % 26, tightness: number / 26 % 101 }, 2, 2 + number / 2626, 10)
}

// One press of a control. A change or a link always gives a plan that hasn't been seen before.
type Press = change | link | start_over | undo | redo | reload

// README.md's rules for Undo and kept plans, in a model that never forgets when a plan was
// replaced.
data Model {
  // The plans that Undo and Redo go through, and whether each was a small change of the one before.
  steps: List<(Int, Bool)> = [(0, false)],
  position: Int = 0,
  replaced: List<Int> = [],
}

fn Model.shown(self) -> Int { @steps[@position].0 }
fn Model.kept(self) -> List<Int> { @replaced[max(@replaced.size - 50, 0)..] }

fn Model.press(edit self, press: Press, fresh: Int) {
  (left, was_small) = @steps[@position]
  match press {
    :change => @go_on(fresh, true)
    :start_over if left == 0 => {}
    :link | :start_over => {
      if left != 0 { @replaced = @replaced.filter(it => it != left) + [left] }
      @go_on(if press == :link { fresh } else { 0 }, false)
    }
    :undo if @position == 0 => {}
    :undo => {
      if not was_small and left != 0 and not @replaced.has(left) { @replaced.push(left) }
      @position -= 1
    }
    :redo => @position = min(@position + 1, @steps.size - 1)
    :reload => {
      @steps = (@kept().filter(it => it != left) + [left]).map(it => (it, false))
      @position = @steps.size - 1
    }
  }
}

fn Model.go_on(edit self, number: Int, is_small: Bool) {
  @steps.truncate(@position + 1)
  @steps.push((number, is_small))
  @position += 1
}

// Does what state/saved_plans.stet does for a press.
fn press_in_tab(edit notebook: Notebook, edit trail: Trail, press: Press, fresh: Int) {
  move = match press {
    :change => trail.change(numbered(fresh))
    :link => trail.replace(numbered(fresh))
    :start_over => trail.replace(numbered(0))
    :undo => trail.undo()
    :redo => trail.redo()
    :reload => {
      trail = Trail(notebook.entry(:reef))
      return
    }
  }

  if move is some(made) { notebook.record(:reef, made) }
}

// Each round of presses is repeated, so that a few of them can pass the limit of 50.
fn expect_as_model(rounds: [(List<Press>, Int)]) {
  var notebook = Notebook {}, model = Model {}, fresh = 0
  var trail = Trail(notebook.entry(:reef))
  for (presses, times) in rounds {
    for _ in 0..times {
      for press in presses {
        fresh += 1
        press_in_tab(edit notebook, edit trail, press, fresh)
        model.press(press, fresh)
      }
    }

    entry = notebook.entry(:reef)
    expect entry.plan == numbered(model.shown()) and trail.plan() == entry.plan
    expect entry.kept == model.kept().map(numbered)
    expect trail.can_undo() == (model.position > 0)
    expect trail.can_redo() == (model.position < model.steps.size - 1)
  }
}

type Round = List<Press> where it.size <= 3
type Rounds = List<(Round, Bool)> where it.size <= 6

test "whatever is pressed, a sea keeps the 50 plans that were last replaced or left by Undo" (
  is_full: Bool,
  rounds: Rounds,
) {
  set_time_limit(120s)
  filling: List<(List<Press>, Int)> = [([:change, :link], if is_full { 52 } else { 1 })]
  expect_as_model(filling + rounds.map(((round, is_long)) => (round, if is_long { 45 } else { 1 })))
}

test "a plan that was pushed out doesn't come back as the newest for having been looked at" {
  filling: List<Press> = each([:link], [:change, :start_over], [:change, :link])
  then: List<Press> = each([:undo], [:redo], [:reload, :undo], [:change, :undo, :undo])
  for depth in [54, 55, 104, 105, 120] {
    expect_as_model([(filling, 60), ([:undo], depth), (then, 1), (then, 9), ([:redo], 120)])
  }
}
