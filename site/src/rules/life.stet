// Plays a plan out, a month at a time, from the egg to full size.
import ./age { Month, first_month, last_month }
import ./balance { Balance, rooms_and_gas_decide_the_balance, weigh }
import ./plan { Plan, Wall }
import ./sea { Sea, arm_reach, floor_drop }
import ./shell { Crack, Shell, keeps_rooms }

// The animal can swim against a little weight, but sinks if its gas carries under this percent.
pub const least_lift = 95
const meters_per_percent = 10

// How the animal would hang with the gas that a new chamber gains, which is how its wall is tried.
// Unless that wall cracks, it's how the animal does hang.
pub data Trial { balance: Balance, depth: Int }

pub data Snapshot {
  month: Month,
  shell: Shell,
  balance: Balance,
  depth: Int,
  trial: Trial,
  food_bearing: Int,
}

pub fn Snapshot.tilt(self) -> Int { @balance.tilt(F64(@month)).round().to_int_clamped(-180, 180) }

// How many degrees above its food the head points.
pub fn Snapshot.miss(self) -> Int { @tilt() - @food_bearing }

// An egg is fixed to a rock and has its own food, so it neither sinks nor tips.
pub fn Snapshot.is_sinking(self) -> Bool { @month >= 0 and @balance.lift_percent() < least_lift }
pub fn Snapshot.is_tipped(self) -> Bool { @month >= 0 and @miss().abs() > arm_reach }

pub fn Snapshot.is_cracking(self) -> Bool {
  @shell.chambers.any(chamber => chamber.crack?.month == @month)
}

pub type Life {
  pub readonly plan: Plan,
  pub readonly sea: Sea,
  pub readonly months: List<Snapshot>,
}
  claim @months.size == last_month - first_month + 1
  claim every index, now in @months { now.month == first_month + index }
  // A sealed chamber never changes shape.
  claim every index in 1..@months.size {
    keeps_rooms(@months[index - 1].shell, @months[index].shell)
  }
  // Each new wall adds exactly one chamber, and nothing else adds any.
  claim @months[0].shell.chambers.size == walls_due(@plan, first_month)
  claim every index in 1..@months.size {
    @months[index].shell.chambers.size
      == @months[index - 1].shell.chambers.size + walls_due(@plan, first_month + index)
  }
  claim every now in @months { follows_plan(now.shell, now.month, @plan) }
  // A chamber cracks when the animal goes below its wall's safe depth, and at no other time.
  claim every chamber in @months[0].shell.chambers { chamber.crack is none }
  claim every index in 1..@months.size { cracks_fairly(@months[index - 1].shell, @months[index]) }
  claim every now in @months { has_no_false_lift(now.shell) }
  claim every now in @months { follows_food(now, @sea) }
  claim every now in @months { has_own_balance(now) }
  // A month depends on the one before and on its own wall, and so never on a wall that's to come.
  claim identical(
    @months[0],
    live_month(Shell(@plan.coil), first_month, wall_due(@plan, first_month), @sea),
  )
  claim every index in 1..@months.size {
    follows_on(@months[index - 1], @months[index], @plan, @sea)
  }

pub spec fn follows_on(before: Snapshot, now: Snapshot, plan: Plan, sea: Sea) -> Bool {
  identical(now, live_month(before.shell, now.month, wall_due(plan, now.month), sea))
}

// A plan never has two walls in the same month.
spec fn walls_due(plan: Plan, month: Int) -> Int {
  if plan.walls.any(wall => wall.month == month) { 1 } else { 0 }
}

// The shell has just the plan's walls that are due by a month, in the plan's order. So the wall
// that a person was shown, with its safe depth, is the one that's put to the test.
spec fn follows_plan(shell: Shell, month: Int, plan: Plan) -> Bool {
  shell.coil == plan.coil
    and shell.chambers.size <= plan.walls.size
    and every index, wall in plan.walls {
      if index < shell.chambers.size {
        wall.month <= month and shell.chambers[index].room.wall == wall
      } else {
        wall.month > month
      }
    }
}

// A new crack records this month and this depth. An old one keeps its own, and has let the sea in.
spec fn cracks_fairly(before: Shell, now: Snapshot) -> Bool {
  every index, chamber in now.shell.chambers {
    if has_cracked(before, index) {
      chamber.crack == before.chambers[index].crack and chamber.gas == 0.0
    } else if now.month >= 0 and now.depth > chamber.room.wall.safe_depth() {
      chamber.crack == Crack { month: now.month, depth: now.depth }
    } else {
      chamber.crack is none
    }
  }
}

// A chamber that cracked in the month when it was sealed has no gas.
spec fn has_no_false_lift(shell: Shell) -> Bool {
  every chamber in shell.chambers {
    if chamber.crack?.month == chamber.room.wall.month { chamber.gas == 0.0 }
  }
}

pub spec fn has_cracked(shell: Shell, index: Int) -> Bool {
  0 <= index < shell.chambers.size and shell.chambers[index].crack is not none
}

// An animal that stays afloat is never taken below its food, where its walls weren't meant to go.
// The numbers are README.md's, and are written out so that a slip in a constant is caught.
spec fn follows_food(now: Snapshot, sea: Sea) -> Bool {
  below = now.depth - sea.food_depth(now.month)
  now.food_bearing == sea.food_bearing(now.month)
    and (below == 0) == not now.is_sinking()
    and sea.food_depth(now.month) <= now.depth <= sea.floor_depth(now.month)
    and if now.is_sinking() { below == min(10 * (95 - now.balance.lift_percent()), 150) }
}

spec fn has_own_balance(now: Snapshot) -> Bool {
  identical(now.balance, Balance.of(now.shell, F64(now.month)))
}

pub fn Life.new(plan: Plan, sea: Sea) -> Life {
  claim result.plan == plan and result.sea == sea

  var months: List<Snapshot> = [grow(Shell(plan.coil), first_month, plan, sea)]
  for month in first_month + 1..=last_month {
    months.push(grow(months[months.size - 1].shell, month, plan, sea))
  }

  Life { plan, sea, months }
}

pub fn Life.at(self, month: Month) -> read Snapshot {
  claim result.month == month

  @months[month - first_month]
}

fn grow(before: Shell, month: Month, plan: Plan, sea: Sea) -> Snapshot {
  proved require follows_plan(before, month - 1, plan)
  claim result.month == month and follows_plan(result.shell, month, plan)
  claim keeps_rooms(before, result.shell) and cracks_fairly(before, result)
  claim result.shell.chambers.size == before.chambers.size + walls_due(plan, month)
  claim follows_food(result, sea) and has_own_balance(result)
  claim has_no_false_lift(result.shell)
  claim identical(result, live_month(before, month, wall_due(plan, month), sea))

  live_month(before, month, wall_due(plan, month), sea)
}

pub fn wall_due(plan: Plan, month: Month) -> Wall? {
  plan.walls.first_where(wall => wall.month == month)
}

fn live_month(before: Shell, month: Month, due: Wall?, sea: Sea) -> Snapshot {
  var shell = before
  if due is some(wall) { shell.seal(wall) }
  shell.pump(weigh(shell, F64(month)).amount)

  var balance = Balance.of(shell, F64(month))
  var depth = depth_with(balance, month, sea)
  trial = Trial { balance, depth }
  if month >= 0 {
    if due is some(wall) and trial.depth > wall.safe_depth() {
      shell.flood_newest()
      balance = Balance.of(shell, F64(month))
      depth = depth_with(balance, month, sea)
    }

    spec weighed = shell
    shell.dive(month, depth)
    proof rooms_and_gas_decide_the_balance(weighed, shell, F64(month))
  }

  Snapshot { month, shell, balance, depth, trial, food_bearing: sea.food_bearing(month) }
}

fn depth_with(balance: Balance, month: Month, sea: Sea) -> Int {
  missing = if month < 0 { 0 } else { least_lift - balance.lift_percent() }
  sea.food_depth(month) + (missing * meters_per_percent).clamp(0, floor_drop)
}
