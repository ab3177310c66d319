import ./coil { Coil }
import ./examples { first_draft }
import ./notebook { Entry, Move, MoveKind }
import ./plan { Plan }
import ./sketches { Sketch }

test "whatever the page saves opens as it was" (
  sea: Sea,
  saves: List<(Sea, Sketch, MoveKind, Bool)>,
) {
  var notebook = Notebook { sea }
  for (home, sketch, kind, was_kept) in saves {
    notebook.record(home, Move { kind, plan: sketch.plan(), was_kept })
  }

  expect Salvage.of(json.encode(notebook)) == Salvage { notebook }
}

// A sea's own plan is its number 0, and the others are its kept plans.
type Number = Int where 0 <= it <= 3

fn numbered(sea: Sea, number: Number) -> Plan {
  Plan(Coil { widening: 40 + Int(sea), tightness: number }, 3, 10, 20)
}

fn full_notebook() -> Notebook {
  entries = Sea.all.map(sea => Entry {
    sea,
    plan: numbered(sea, 0),
    kept: [numbered(sea, 1), numbered(sea, 2), numbered(sea, 3)],
  })

  Notebook { sea: :ancient, entries }
}

// Saves some text that isn't a plan in the place of one.
fn expect_one_loss(sea: Sea, number: Number, junk: Str) {
  text = json.encode(full_notebook()).replace(json.encode(numbered(sea, number)), junk)
  var expected = Salvage { notebook: full_notebook() }
  if number == 0 {
    expected.notebook.entries[Int(sea)].plan = first_draft(sea)
    expected.lost = [sea]
  } else {
    _ = expected.notebook.entries[Int(sea)].kept.remove(number - 1)
  }

  expect Salvage.of(text) == expected
}

test "any other value in a plan's place costs that plan alone" (
  sea: Sea,
  number: Number,
  junk: json.Sample,
) {
  expect_one_loss(sea, number, junk.tree().json())
}

test "a plan that breaks a rule is the only one that's lost" (sea: Sea, number: Number) {
  (sound, damaged) = each((`"widening":4`, `"widening":9`), ("56", "143"), ("walls", "wells"))
  expect_one_loss(sea, number, json.encode(numbered(sea, number)).replace(sound, damaged))
}

test "a plan that has lost a stretch of its text is the only one that's lost" (
  sea: Sea,
  number: Number,
  length: u8,
) {
  set_time_limit(120s)
  sound = json.encode(numbered(sea, number))
  for start in 0..sound.size {
    damaged = sound[..start] + sound[min(start + 1 + Int(length), sound.size)..]
    if json.try_decode<Plan>(damaged) is none { expect_one_loss(sea, number, damaged) }
  }
}

test "any other text in a plan's place costs that plan alone" (
  sea: Sea,
  number: Number,
  junk: Text,
) {
  expect_one_loss(sea, number, junk)
}

test "damage that looks like the start of an entry doesn't end its own" (sea: Sea, number: Number) {
  expect_one_loss(sea, number, each(`{"sea":`, `]},{"sea":`, `,"plan":`))
}

test "an unreadable choice of sea costs no plan" {
  text = json.encode(full_notebook()).replace_first(`"ancient"`, each(`"mars"`, `"anc`))
  expect Salvage.of(text) == Salvage { notebook: Notebook { ..full_notebook(), sea: :reef } }
}

test "the entries are found under a damaged name" {
  text = json.encode(full_notebook()).replace("entries", "entrails")
  expect Salvage.of(text) == Salvage { notebook: full_notebook() }
}

test "an entry whose sea can't be read costs the others nothing" {
  damaged = each(`{"sea":"mars"`, `"twilight"`)
  salvage = Salvage.of(json.encode(full_notebook()).replace(`{"sea":"twilight"`, damaged))
    else panic("nothing was read")
  expect salvage.lost == [:twilight]
  for saved in full_notebook().entries[..2] {
    entry = salvage.notebook.entry(saved.sea)
    expect entry.plan == saved.plan and entry.kept[..3] == saved.kept
  }
}

test "wherever the text is cut off, each sea has its own plan or is named as lost" {
  text = json.encode(full_notebook())
  for size in 0..text.size {
    salvage = Salvage.of(text[..size]) else Salvage { notebook: Notebook {}, lost: Sea.all }
    for sea in Sea.all {
      (own, is_lost) = (numbered(sea, 0), salvage.lost.has(sea))
      expect salvage.notebook.entry(sea).plan == if is_lost { first_draft(sea) } else { own }
      if text[..size].contains(json.encode(own) + `,"`) { expect not is_lost }
    }
  }
}

test "a notebook from before plans were kept still opens, whole or damaged" {
  entries = Sea.all.map(sea => Entry { sea, plan: numbered(sea, 0) })
  text = json.encode(Notebook { entries }).replace(`,"set_aside":[],"is_revisited":false`, "")
  expect Salvage.of(text) == Salvage { notebook: Notebook { entries } }
  damaged = Salvage.of(text.replace(":42", each(":99", ":"))) else panic("nothing was read")
  expect damaged.notebook.entries[..2] == entries[..2] and damaged.lost == [:twilight]
}

test "a notebook from before a plan said whether it was kept still opens" {
  text = json.encode(full_notebook()).replace(`,"is_revisited":false`, "")
  expect not text.contains("revisited")
  expect Salvage.of(text) == Salvage { notebook: full_notebook() }
}

test "nothing can be read of a text that has no entry" {
  expect Salvage.of(
    each("", "junk", "null", "[]", `{}`, `{"entries":[7]}`, `{"sea":"reef","entries":[{`)
  ) is none
}
