// Reads the saved notebook, or as much of it as can be read.
import json { Json }
import ./examples { first_draft }
import ./notebook { Entry, Notebook }
import ./plan { Plan }
import ./sea { Sea }

// The seas in `lost` are back at their first drafts.
pub data Salvage { notebook: Notebook, lost: List<Sea> = [] }

// What can be read of one entry. Its plan is taken never to have been kept, so that Undo will keep
// it.
data Scrap { sea: Sea?, plan: Plan?, kept: List<Plan> }

// Returns none if nothing can be read.
pub fn Salvage.of(text: Str) -> Salvage? {
  // Any object at all would pass for a notebook with no entries.
  if json.try_decode<Notebook>(text) is some(notebook) and not notebook.entries.is_empty() {
    return Salvage { notebook }
  }

  doc = json.parse(text) catch _ { return search(text) }
  entries = doc.at("entries").as_list() else return search(text)
  scraps = entries.map(read_scrap)
  assemble(decode<Sea>(doc.at("sea")), scraps, scraps.all(scrap => scrap.sea is not none))
}

fn read_scrap(entry: json.Node) -> Scrap {
  kept = entry.at("set_aside").as_list() else json.no_items
  Scrap {
    sea: decode<Sea>(entry.at("sea")),
    plan: decode<Plan>(entry.at("plan")),
    kept: kept.filter_map(node => decode<Plan>(node)),
  }
}

fn decode<T: Json + Owned>(node: json.Node) -> T? { json.try_decode<T>(node.json()) }

// One lost bracket stops the whole text from being JSON. The other plans are then found by the way
// that the page writes them.
fn search(text: Str) -> Salvage? {
  chosen = Sea.all.first_where(sea => text.starts_with(json_naming(sea)))
  assemble(chosen, Sea.all.filter_map(sea => find_scrap(text, sea)), false)
}

fn json_naming(sea: Sea) -> Text { `{"sea":` + json.encode(sea) }
fn heading(sea: Sea) -> Text { json_naming(sea) + `,"plan":` }

// An entry runs to the next whole heading, since anything less could be damage to one of its plans.
fn find_scrap(text: Str, sea: Sea) -> Scrap? {
  var entry = try text.cut_text(heading(sea)).1
  for other in Sea.all { entry = entry.cut_text(heading(other)).0 }

  // Its closing brackets come off, so that they can't finish a plan that was cut short.
  (own, kept) = entry.trim_suffix("}]}").trim_suffix("},").cut_text(`"set_aside":`)
  Scrap { sea, plan: plans_in(own).first(), kept: plans_in(kept else "") }
}

fn plans_in(text: Str) -> List<Plan> {
  (opening, closing) = (`{"coil":`, "]}")
  text.split_text(opening)[1..].filter_map(part => {
    (middle, some(_)) = part.cut_text(closing) else return none
    json.try_decode<Plan>(opening + middle + closing)
  })
}

// Unless every entry is accounted for, a sea that has no scrap may have had a plan.
fn assemble(chosen: Sea?, scraps: [Scrap], is_every_entry: Bool) -> Salvage? {
  var salvage = Salvage { notebook: Notebook { sea: chosen else :reef } }
  for sea in Sea.all {
    if scraps.first_where(it => it.sea == sea) is some(scrap) {
      plan = scrap.plan else first_draft(sea)
      salvage.notebook.entries.push(Entry { sea, plan, kept: scrap.kept })
      if scrap.plan is none { salvage.lost.push(sea) }
    } else if not is_every_entry {
      salvage.lost.push(sea)
    }
  }

  if is_every_entry or not salvage.notebook.entries.is_empty() { salvage } else { none }
}
