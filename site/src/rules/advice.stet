// Rules of thumb for what might mend a trouble. Nothing here is proved, and no other rule relies on
// it. One trouble brings on others, so each piece of advice is about the first month that had it.
import math
import ./balance { wall_weight }
import ./coil { Widening, loosest }
import ./life { Life, Snapshot, least_lift }
import ./plan { meters_per_thickness }
import ./shell { sea_water }

pub fn sinking_advice(now: Snapshot, life: Life) -> Text {
  walls = now.shell.chambers.map(chamber => chamber.room.wall)
  can_thin =
    walls.any(it => it.safe_depth() - meters_per_thickness >= life.sea.deepest_from(it.month))
  remedy = lighten(can_thin, would_loosening_help(now, life))
  has_old_crack = now.shell.chambers.any(it => it.crack is some(crack) and crack.month < now.month)

  // A new wall's crack is to blame only if its chamber's gas would have kept the animal afloat.
  if has_old_crack or now.trial.balance.lift_percent() >= least_lift {
    "Flooded chambers cost it lift. Mend the cracks first."
  } else if not would_more_walls_help(now) and remedy is some(words) {
    "Its walls were too heavy. {words}"
  } else {
    "It outgrew its lift while it waited for the next chamber. Put walls closer together before these ages."
  }
}

table lighten(can_thin: Bool, can_loosen: Bool) -> Str? {
  true  | true  => "Thin those with depth to spare, or loosen the coil to make them smaller."
  true  | false => "Thin those with depth to spare."
  false | true  => "Loosen the coil to make them smaller."
  false | false => none
}

// A looser coil has smaller walls, but more outer shell for the gas that it holds. So this tries
// it.
fn would_loosening_help(now: Snapshot, life: Life) -> Bool {
  var looser = copy life.plan
  looser.coil.tightness = max(looser.coil.tightness - 10, loosest)
  tried = Life(looser, life.sea).at(now.month).trial.balance
  tried.lift / tried.weight > now.trial.balance.lift / now.trial.balance.weight
}

// This is simply tuned, as far as anyone can tell. The model doesn't give it, and no working for it
// was kept. It only chooses between two pieces of advice.
const well_above = 1.4

// Closer walls leave less space waiting to be drained, but they add weight. They pay if the share
// of the lift that's waiting is well above the share of the weight that's walls.
fn would_more_walls_help(now: Snapshot) -> Bool {
  coil = now.shell.coil
  possible_lift = coil.space(0.0, coil.rear_at(F64(now.month))).amount * sea_water
  walls = math.sum_of(now.shell.chambers, chamber => wall_weight(chamber.room).amount)
  1.0 - now.trial.balance.lift / possible_lift > well_above * walls / now.balance.weight
}

pub fn cracking_advice(now: Snapshot, life: Life) -> Text {
  chambers = now.shell.chambers

  // A new wall that cracks can take the animal below others, which aren't to blame.
  index = chambers.find_where(it => it.room.wall.safe_depth() < now.trial.depth)
    else panic("nothing cracked")
  safe = chambers[index].room.wall.safe_depth()
  needed = life.sea.deepest_from(now.month)
  cure = if safe < needed { "Thicken it." } else { "Keep it from sinking." }
  "Wall {index + 1} was safe to {safe} m, and the animal went to {now.depth} m. {cure}"
}

pub fn tipping_advice(now: Snapshot) -> Text {
  if now.is_sinking() {
    return "With too little gas to hold it upright, it rolled. Get it afloat first."
  }

  (side, step, change) = if now.miss() > 0 {
    ("above", 1, "A shell that widens faster has a shorter body, and faces lower.")
  } else {
    ("below", -1, "A shell that widens more slowly has a longer body, and faces higher.")
  }

  cure = if Widening.of(now.shell.coil.widening + step) is not none {
    change
  } else if now.shell.chambers.any(chamber => chamber.crack is not none) {
    "Mend the cracks first."
  } else {
    "Its widening can go no further, so try other walls or another tightness."
  }

  "Its head pointed {side} its food. {cure}"
}
