import ./coil { Coil, Tightness }

fn own(tightness: Tightness) -> Plan { Plan(Coil { widening: 41, tightness }, 2, 10, 10) }

fn set_aside(notebook: Notebook, sea: Sea) -> List<Int> {
  notebook.entry(sea).set_aside.map(plan => Int(plan.coil.tightness))
}

test "the last 50 plans that were replaced are set aside, in their own sea" {
  var notebook = Notebook {}
  for tightness in 0..=60 { notebook.keep(:reef, own(tightness), :replace) }
  notebook.keep(:ancient, own(0), :replace)
  expect set_aside(notebook, :reef) == List.filled_by(50, index => 10 + index)
  expect set_aside(notebook, :ancient) == []
}

test "an edit sets nothing aside, but going back to an older plan keeps the newer" {
  var notebook = Notebook {}
  for tightness in [1, 2] { notebook.keep(:reef, own(tightness), :change) }
  notebook.keep(:reef, own(3), :replace)
  notebook.keep(:reef, own(4), :change)
  expect set_aside(notebook, :reef) == [2]
  notebook.keep(:reef, own(2), :revisit)
  expect set_aside(notebook, :reef) == [2, 4]
}

test "an edit that happens to give a kept plan sets nothing aside" {
  var notebook = Notebook {}
  for tightness in [1, 2] { notebook.keep(:reef, own(tightness), :replace) }
  for tightness in [1, 2, 1] { notebook.keep(:reef, own(tightness), :change) }
  expect set_aside(notebook, :reef) == [1]
}
