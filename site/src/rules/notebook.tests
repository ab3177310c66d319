import ./coil { Coil, Tightness }

// A move to a person's own plan, which is known by its tightness.
fn to(tightness: Tightness, kind: MoveKind) -> Move {
  Move { kind, plan: Plan(Coil { widening: 41, tightness }, 2, 10, 10), was_kept: kind == :revisit }
}

fn kept(notebook: Notebook, sea: Sea) -> List<Int> {
  notebook.entry(sea).kept.map(plan => Int(plan.coil.tightness))
}

test "the last 50 plans that were replaced are kept, in their own sea" {
  var notebook = Notebook {}
  for tightness in 0..=60 { notebook.record(:reef, to(tightness, :replace)) }
  notebook.record(:ancient, to(0, :replace))
  expect kept(notebook, :reef) == List.filled_by(50, index => 10 + index)
  expect kept(notebook, :ancient) == []
}

test "a small change keeps nothing, but going back to an older plan keeps the newer" {
  var notebook = Notebook {}
  for tightness in [1, 2] { notebook.record(:reef, to(tightness, :change)) }
  notebook.record(:reef, to(3, :replace))
  notebook.record(:reef, to(4, :change))
  expect kept(notebook, :reef) == [2]
  notebook.record(:reef, to(2, :revisit))
  expect kept(notebook, :reef) == [2, 4]
}

test "a small change that happens to give a kept plan keeps nothing" {
  var notebook = Notebook {}
  for tightness in [1, 2] { notebook.record(:reef, to(tightness, :replace)) }
  for tightness in [1, 2, 1] { notebook.record(:reef, to(tightness, :change)) }
  expect kept(notebook, :reef) == [1]
}
