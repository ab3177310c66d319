// Life's claims go from each month to the next. These say what follows for a whole life.
import ./age { Month, first_month }
import ./balance { Balance }
import ./life { Life, has_cracked, wall_due }
import ./revision { share_past }
import ./shell { keeps_rooms }

pub proof fn a_chamber_keeps_its_shape(life: Life, earlier: Month, later: Month) {
  require earlier <= later
  claim keeps_rooms(life.at(earlier).shell, life.at(later).shell)
  decreases later - earlier

  if earlier < later { a_chamber_keeps_its_shape(life, earlier, later - 1) }
}

// However long afterward it's read, a crack gives the month in which its chamber first cracked, and
// the depth that the animal was then at. That's never in the egg, or at a depth that was safe.
pub proof fn a_crack_tells_the_truth(life: Life, month: Month, index: Int) {
  require has_cracked(life.at(month).shell, index)

  spec chamber = life.at(month).shell.chambers[index]
  claim chamber.crack is some(crack)
    and 0 <= crack.month <= month
    and crack.depth == life.at(crack.month).depth
    and crack.depth > chamber.room.wall.safe_depth()
    and has_cracked(life.at(crack.month).shell, index)
    and not has_cracked(life.at(crack.month - 1).shell, index)

  decreases month - first_month

  if month > first_month and has_cracked(life.at(month - 1).shell, index) {
    a_crack_tells_the_truth(life, month - 1, index)
  }
}

// The alarm and the report name just the months in which a chamber newly cracked.
pub proof fn cracking_means_a_new_crack(life: Life, month: Month) {
  require month > first_month

  spec (before, now) = (life.at(month - 1), life.at(month))
  claim now.is_cracking() == any index in 0..now.shell.chambers.size {
    has_cracked(now.shell, index) and not has_cracked(before.shell, index)
  }

  prove every index, chamber in before.shell.chambers { chamber.crack?.month != month } by {
    if chamber.crack is not none { a_crack_tells_the_truth(life, month - 1, index) }
  }
}

// A life that's grown again after an edit is the same animal, in every month that it had lived.
pub proof fn the_past_stays(life: Life, revised: Life, age: Month, month: Month) {
  require life.sea == revised.sea and share_past(life.plan, revised.plan, age) and month <= age
  claim identical(revised.at(month), life.at(month))
  decreases month - first_month

  prove wall_due(life.plan, month) == wall_due(revised.plan, month)

  if month > first_month { the_past_stays(life, revised, age, month - 1) }
}

// At any one age, nothing else about a plan or a sea has a say in the tilt.
pub proof fn the_centers_decide_the_tilt(life: Life, other: Life, month: Month) {
  spec ours = Balance.of(life.at(month).shell, F64(month))
  spec theirs = Balance.of(other.at(month).shell, F64(month))
  claim if identical(
    (ours.weight_center, ours.lift_center),
    (theirs.weight_center, theirs.lift_center),
  ) {
    life.at(month).tilt() == other.at(month).tilt()
  }
}
