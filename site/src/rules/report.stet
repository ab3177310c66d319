// What the cutaway's report says of a life: each trouble's ages, with a summary and some advice.
import ./advice { cracking_advice, sinking_advice, tipping_advice }
import ./age { last_month }
import ./life { Life }
import ./trouble { Figures, Spell, Trouble, are_distinct, marks_exactly, spells }

pub data Finding { key trouble: Trouble, spells: List<Spell>, summary: Text, advice: Text }

// One finding for each kind of trouble that the life had.
pub fn findings(life: Life) -> List<Finding> {
  claim every it in result {
    marks_exactly(it.spells, life, it.trouble) and are_distinct(it.spells)
  }

  // No trouble goes unreported, and none is made up.
  claim every trouble: Trouble {
    result.any(it => it.trouble == trouble) == life.months.any(now => trouble.strikes(now))
  }

  Trouble.all.filter_map(trouble => finding(life, trouble))
}

pub fn finding(life: Life, trouble: Trouble) -> Finding? {
  claim (result is not none) == life.months.any(now => trouble.strikes(now))
  claim if result is some(it) {
    it.trouble == trouble and marks_exactly(it.spells, life, trouble) and are_distinct(it.spells)
  }

  found = spells(life, trouble)
  first = life.at((try found.first()).from)
  figures = Figures.of(life)
  (summary, advice) = match trouble {
    :sank => ("Sank for {figures.sunk.with_noun("month", "months")}", sinking_advice(first, life))
    :cracked =>
      ("Cracked {figures.cracked.with_noun("chamber", "chambers")}", cracking_advice(first, life))
    :tipped => (
      "Tipped from its food for {figures.tipped.with_noun("month", "months")}",
      tipping_advice(first),
    )
  }

  Finding { trouble, spells: found, summary, advice }
}

// Names the wall that cracked in a spell, or says how many did.
pub fn what_cracked(life: Life, spell: Spell) -> Text {
  chambers = life.at(last_month).shell.chambers
  indexes = List
    .filled_by(chambers.size, index => index)
    .filter(index => chambers[index].crack is some(crack) and spell.covers(crack.month))
  [only] = indexes else return "{indexes.size} chambers cracked"
  "Wall {only + 1} (safe to {chambers[only].room.wall.safe_depth()} m)"
}
