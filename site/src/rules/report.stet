// What went wrong in a life, at which ages, and what might mend it.
import math
import ./age { Month, age_text, first_month, last_month }
import ./balance { wall_weight }
import ./coil { Widening }
import ./life { Life, Snapshot, least_lift }
import ./plan { meters_per_thickness }
import ./shell { sea_water }

pub table Trouble | label: Str | color: Literal {
  sank            | "Sank"     | "#a58bff"
  cracked         | "Cracked"  | "#ff5d6c"
  tipped          | "Tipped"   | "#ffc53d"
}

pub fn Trouble.strikes(self, now: Snapshot) -> Bool {
  // These are README.md's rules, with its numbers written out.
  spec has_hatched = now.month >= 0
  claim if self == :sank { result == (has_hatched and now.balance.lift_percent() < 95) }
  claim if self == :cracked {
    result == any chamber in now.shell.chambers { chamber.crack?.month == now.month }
  }

  claim if self == :tipped {
    result == (has_hatched and (now.tilt() - now.food_bearing).abs() > 15)
  }

  match self {
    :sank => now.is_sinking()
    :cracked => now.is_cracking()
    :tipped => now.is_tipped()
  }
}

// An unbroken run of months, which includes both ends.
pub data Spell { key from: Month, to: Month }

pub fn Spell.covers(self, month: Int) -> Bool { @from <= month <= @to }

pub fn Spell.ages(self) -> Text {
  if @from == @to { age_text(@from) } else { "{age_text(@from)} to {age_text(@to)}" }
}

// Every month with this trouble is marked, and no other is.
spec fn marks_exactly(found: [Spell], life: Life, trouble: Trouble) -> Bool {
  every now in life.months {
    trouble.strikes(now) == found.any(it => it.covers(now.month))
  }
}

// The spells are in order, with at least a month between one and the next.
spec fn are_distinct(found: [Spell]) -> Bool {
  found.all(it => it.from <= it.to)
    and every index in 1..found.size { found[index - 1].to + 1 < found[index].from }
}

pub fn spells(life: Life, trouble: Trouble) -> List<Spell> {
  claim marks_exactly(result, life, trouble) and are_distinct(result)

  runs(life.months.map(now => trouble.strikes(now)))
}

// Takes a flag for each month of a life, and joins the raised ones into spells.
fn runs(flags: [Bool]) -> List<Spell> {
  claim every index, flag in flags { flag == result.any(it => it.covers(first_month + index)) }
  claim are_distinct(result)

  var found = List<Spell>()
  for index, flag in flags {
    invariant found.all(it => it.from <= it.to < first_month + index)

    // The spells so far cover just the raised flags so far.
    invariant every done in 0..index {
      flags[done] == found.any(it => it.covers(first_month + done))
    }

    if not flag { continue }
    month = first_month + index
    if found.size > 0 and found[found.size - 1].to == month - 1 {
      found[found.size - 1].to = month
    } else {
      found.push(Spell { from: month, to: month })
    }
  }

  found
}

// Names the wall that cracked in a spell, or says how many did.
pub fn what_cracked(life: Life, spell: Spell) -> Text {
  chambers = life.at(last_month).shell.chambers
  indexes = List
    .filled_by(chambers.size, index => index)
    .filter(index => chambers[index].crack is some(crack) and spell.covers(crack.month))
  [only] = indexes else return "{indexes.size} chambers cracked"
  "Wall {only + 1} (safe to {chambers[only].room.wall.safe_depth()} m)"
}

// The numbers that head the report: months sunk, chambers cracked and months tipped.
pub data Figures { sunk: Int, cracked: Int, tipped: Int }

pub fn Figures.of(life: Life) -> Figures {
  Figures {
    sunk: life.months.count(now => Trouble.sank.strikes(now)),
    cracked: life.at(last_month).shell.chambers.count(chamber => chamber.crack is not none),
    tipped: life.months.count(now => Trouble.tipped.strikes(now)),
  }
}

pub fn Figures.total(self) -> Int { @sunk + @cracked + @tipped }

pub data Finding { key trouble: Trouble, spells: List<Spell>, summary: Text, advice: Text }

// One finding for each kind of trouble that the life had.
pub fn findings(life: Life) -> List<Finding> {
  claim every it in result {
    marks_exactly(it.spells, life, it.trouble) and are_distinct(it.spells)
  }

  // No trouble goes unreported, and none is made up.
  claim every trouble: Trouble {
    result.any(it => it.trouble == trouble) == life.months.any(now => trouble.strikes(now))
  }

  Trouble.all.filter_map(trouble => finding(life, trouble))
}

fn finding(life: Life, trouble: Trouble) -> Finding? {
  claim (result is not none) == life.months.any(now => trouble.strikes(now))
  claim if result is some(it) {
    it.trouble == trouble and marks_exactly(it.spells, life, trouble) and are_distinct(it.spells)
  }

  found = spells(life, trouble)
  first = life.at((try found.first()).from)
  figures = Figures.of(life)
  (summary, advice) = match trouble {
    :sank => ("Sank for {figures.sunk.with_noun("month", "months")}", sinking_advice(first, life))
    :cracked =>
      ("Cracked {figures.cracked.with_noun("chamber", "chambers")}", cracking_advice(first, life))
    :tipped => (
      "Tipped from its food for {figures.tipped.with_noun("month", "months")}",
      tipping_advice(first),
    )
  }

  Finding { trouble, spells: found, summary, advice }
}

// One trouble brings on others, so each piece of advice is about the first time that it struck.
fn sinking_advice(now: Snapshot, life: Life) -> Text {
  walls = now.shell.chambers.map(chamber => chamber.room.wall)
  can_thin =
    walls.any(it => it.safe_depth() - meters_per_thickness >= life.sea.deepest_from(it.month))
  remedy = lighten(can_thin, would_loosening_help(now, life))
  has_old_crack = now.shell.chambers.any(it => it.crack is some(crack) and crack.month < now.month)

  // A new wall's crack is to blame only if its chamber's gas would have kept the animal afloat.
  if has_old_crack or now.trial.balance.lift_percent() >= least_lift {
    "Flooded chambers cost it lift. Mend the cracks first."
  } else if not would_more_walls_help(now) and remedy is some(words) {
    "Its walls were too heavy. {words}"
  } else {
    "It outgrew its lift while it waited for the next chamber. Put walls closer together before these ages."
  }
}

table lighten(can_thin: Bool, can_loosen: Bool) -> Str? {
  true  | true  => "Thin those with depth to spare, or loosen the coil to make them smaller."
  true  | false => "Thin those with depth to spare."
  false | true  => "Loosen the coil to make them smaller."
  false | false => none
}

// A looser coil has smaller walls, but more outer shell for the gas that it holds. So this tries
// it.
fn would_loosening_help(now: Snapshot, life: Life) -> Bool {
  var looser = copy life.plan
  looser.coil.tightness = max(looser.coil.tightness - 10, 0)
  tried = Life(looser, life.sea).at(now.month).trial.balance
  tried.lift / tried.weight > now.trial.balance.lift / now.trial.balance.weight
}

// Closer walls leave less space waiting to be drained, but they add weight. They pay if the share
// of the lift that's waiting is well above the share of the weight that's walls.
fn would_more_walls_help(now: Snapshot) -> Bool {
  coil = now.shell.coil
  possible_lift = coil.space(0.0, coil.rear_at(F64(now.month))).amount * sea_water
  walls = math.sum_of(now.shell.chambers, chamber => wall_weight(chamber.room).amount)
  1.0 - now.trial.balance.lift / possible_lift > 1.4 * walls / now.balance.weight
}

fn cracking_advice(now: Snapshot, life: Life) -> Text {
  chambers = now.shell.chambers

  // A new wall that cracks can take the animal below others, which aren't to blame.
  index = chambers.find_where(it => it.room.wall.safe_depth() < now.trial.depth)
    else panic("nothing cracked")
  safe = chambers[index].room.wall.safe_depth()
  needed = life.sea.deepest_from(now.month)
  cure = if safe < needed { "Thicken it." } else { "Keep it from sinking." }
  "Wall {index + 1} was safe to {safe} m, and the animal went to {now.depth} m. {cure}"
}

fn tipping_advice(now: Snapshot) -> Text {
  if now.is_sinking() {
    return "With too little gas to hold it upright, it rolled. Get it afloat first."
  }

  (side, step, change) = if now.miss() > 0 {
    ("above", 1, "A shell that widens faster has a shorter body, and faces lower.")
  } else {
    ("below", -1, "A shell that widens more slowly has a longer body, and faces higher.")
  }

  cure = if Widening.of(now.shell.coil.widening + step) is not none {
    change
  } else if now.shell.chambers.any(chamber => chamber.crack is not none) {
    "Mend the cracks first."
  } else {
    "Its widening can go no further, so try other walls or another tightness."
  }

  "Its head pointed {side} its food. {cure}"
}
