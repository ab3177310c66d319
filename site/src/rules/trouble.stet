// The record of a life: what went wrong, at which ages, and how much in all.
import ./age { Month, age_text, first_month, last_month }
import ./life { Life, Snapshot }

pub table Trouble | label: Str | color: Literal {
  sank            | "Sank"     | "#a58bff"
  cracked         | "Cracked"  | "#ff5d6c"
  tipped          | "Tipped"   | "#ffc53d"
}

pub fn Trouble.strikes(self, now: Snapshot) -> Bool {
  // These are README.md's rules, with its numbers written out.
  spec has_hatched = now.month >= 0
  claim if self == :sank { result == (has_hatched and now.balance.lift_percent() < 95) }
  claim if self == :cracked {
    result == any chamber in now.shell.chambers { chamber.crack?.month == now.month }
  }

  claim if self == :tipped {
    result == (has_hatched and (now.tilt() - now.food_bearing).abs() > 15)
  }

  match self {
    :sank => now.is_sinking()
    :cracked => now.is_cracking()
    :tipped => now.is_tipped()
  }
}

// An unbroken run of months, which includes both ends.
pub data Spell { key from: Month, to: Month }

pub fn Spell.covers(self, month: Int) -> Bool { @from <= month <= @to }

pub fn Spell.ages(self) -> Text {
  if @from == @to { age_text(@from) } else { "{age_text(@from)} to {age_text(@to)}" }
}

// Every month with this trouble is marked, and no other is.
pub spec fn marks_exactly(found: [Spell], life: Life, trouble: Trouble) -> Bool {
  every now in life.months {
    trouble.strikes(now) == found.any(it => it.covers(now.month))
  }
}

// The spells are in order, with at least a month between one and the next.
pub spec fn are_distinct(found: [Spell]) -> Bool {
  found.all(it => it.from <= it.to)
    and every index in 1..found.size { found[index - 1].to + 1 < found[index].from }
}

pub fn spells(life: Life, trouble: Trouble) -> List<Spell> {
  claim marks_exactly(result, life, trouble) and are_distinct(result)

  runs(life.months.map(now => trouble.strikes(now)))
}

// Takes a flag for each month of a life, and joins the raised ones into spells.
fn runs(flags: [Bool]) -> List<Spell> {
  claim every index, flag in flags { flag == result.any(it => it.covers(first_month + index)) }
  claim are_distinct(result)

  var found = List<Spell>()
  for index, flag in flags {
    invariant found.all(it => it.from <= it.to < first_month + index)

    // The spells so far cover just the raised flags so far.
    invariant every done in 0..index {
      flags[done] == found.any(it => it.covers(first_month + done))
    }

    if not flag { continue }
    month = first_month + index
    if found.size > 0 and found[found.size - 1].to == month - 1 {
      found[found.size - 1].to = month
    } else {
      found.push(Spell { from: month, to: month })
    }
  }

  found
}

// The numbers that head the report: months sunk, chambers cracked and months tipped.
pub data Figures { sunk: Int, cracked: Int, tipped: Int }

pub fn Figures.of(life: Life) -> Figures {
  Figures {
    sunk: life.months.count(now => Trouble.sank.strikes(now)),
    cracked: life.at(last_month).shell.chambers.count(chamber => chamber.crack is not none),
    tipped: life.months.count(now => Trouble.tipped.strikes(now)),
  }
}

pub fn Figures.total(self) -> Int { @sunk + @cracked + @tipped }
