import ./coil { Coil }
import ./examples { first_draft, worked_example }
import ./plan { Plan, Thickness, Wall, WallCount }
import ./report { finding, findings }
import ./sea { Sea }
import ./sketches { Sketch }
import ./trouble { Trouble, spells }

fn advice(plan: Plan, sea: Sea, trouble: Trouble) -> Text {
  finding(Life(plan, sea), trouble)?.advice else "none"
}

test "a shell with too few walls is told to add some, and that cures it" {
  coil = Coil { widening: 30, tightness: 100 }
  expect advice(Plan(coil, 16, 22, 22), :reef, :sank).contains("Put walls closer together")
  expect advice(Plan(coil, 22, 22, 22), :reef, :sank) == "none"
}

test "a shell with heavy walls is told to loosen its coil, and that cures it" {
  tight = Plan(Coil { widening: 40, tightness: 100 }, 32, 40, 40)
  expect advice(tight, :twilight, :sank).contains("Loosen the coil")
  expect advice(tight, :twilight, :cracked).ends_with("Keep it from sinking.")
  loose = Plan(Coil { widening: 40, tightness: 10 }, 32, 40, 40)
  expect findings(Life(loose, :twilight)).is_empty()
}

test "a tipped shell is sent toward the widening that works" {
  slow = Plan(Coil { widening: 25, tightness: 100 }, 30, 22, 22)
  fast = Plan(Coil { widening: 38, tightness: 100 }, 30, 22, 22)
  expect advice(slow, :reef, :tipped).contains("widens faster")
  expect advice(fast, :reef, :tipped).contains("widens more slowly")
}

test "a tipped shell is sent along the Widening slider just when there's room to go" (
  sketch: Sketch,
  sea: Sea,
) {
  set_time_limit(120s)
  var plan = sketch.plan()
  plan.coil.widening = each(20, 21, 44, 45)
  life = Life(plan, sea)
  first = life.months.first_where(now => now.is_tipped()) else return
  said = finding(life, :tipped)?.advice else "none"
  wanted = plan.coil.widening + if first.miss() > 0 { 1 } else { -1 }
  cure = if first.is_sinking() {
    "Get it afloat first."
  } else if 20 <= wanted <= 45 {
    "A shell that widens"
  } else if life.months.any(now => now.month <= first.month and now.is_cracking()) {
    "Mend the cracks first."
  } else {
    "Its widening can go no further"
  }

  expect said.contains(cure)
}

// Drawn plans seldom reach either of these.
test "a crack counts in the month of the first tipping, but not in the month after" {
  (count, inner, outer, delay, cure) = each(
    (9, 27, 50, 0, "Mend the cracks first."),
    (7, 43, 23, 1, "Its widening can go no further, so try other walls or another tightness."),
  )
  life = Life(Plan(Coil { widening: 45, tightness: 80 }, count, inner, outer), :twilight)
  expect spells(life, :cracked)[0].from == spells(life, :tipped)[0].from + delay
  expect finding(life, :tipped)?.advice == "Its head pointed above its food. {cure}"
}

test "a shell that sank because it flooded is told to mend its cracks" {
  thin = Plan(Coil { widening: 30, tightness: 100 }, 30, 8, 8)
  expect advice(thin, :reef, :sank).contains("Mend the cracks first")
  expect advice(thin, :reef, :cracked)
    == "Wall 1 was safe to 200 m, and the animal went to 203 m. Thicken it."
}

test "a wall that its food would crack anyway isn't blamed on sinking alone" {
  // These are safe to 200 m, and the food goes down to 520 m.
  expect advice(Plan(Coil { widening: 30, tightness: 100 }, 6, 8, 8), :reef, :cracked)
    .ends_with("Thicken it.")
}

test "a new wall that cracks is blamed, and not the walls that it took down with it" {
  var plan = worked_example(:twilight)
  plan.set_thickness(7, 23)
  expect advice(plan, :twilight, :sank) == "Flooded chambers cost it lift. Mend the cracks first."
  expect advice(plan, :twilight, :cracked)
    == "Wall 8 was safe to 575 m, and the animal went to 1049 m. Thicken it."
}

test "a new wall that cracks only because the animal is sinking isn't blamed for that" {
  var plan = Plan(Coil { widening: 40, tightness: 100 }, 47, 41, 41)
  plan.move_wall(8, 0)
  expect Life(plan, :twilight).at(0).shell.chambers[8].crack is not none
  expect advice(plan, :twilight, :sank).starts_with("Its walls were too heavy.")
}

test "the report never blames the sinking on the cracks, and the cracks on the sinking" (
  sketch: Sketch,
  sea: Sea,
  index: u8,
  thickness: Thickness,
) {
  set_time_limit(120s)
  var plan = each(first_draft(sea), worked_example(sea), sketch.plan())
  plan.set_thickness(Int(index) % plan.walls.size, thickness)
  expect not advice(plan, sea, :sank).ends_with("Mend the cracks first.")
    or advice(plan, sea, :cracked).ends_with("Thicken it.")
}

test "Twilight deep's first draft isn't told to do what would wreck it" {
  (coil, said) = (first_draft(:twilight).coil, advice(first_draft(:twilight), :twilight, :sank))
  for changed in [Plan(coil, 24, 39, 39), Plan(coil, 23, 40, 40)] {
    expect Life(changed, :twilight).months.count(now => now.is_sinking()) > 80
  }

  expect not said.contains("Thin") and not said.contains("fewer")
}

test "a coil isn't to be loosened once that would cost it lift" {
  expect advice(Plan(Coil { widening: 20, tightness: 17 }, 22, 50, 50), :reef, :sank)
    == "Its walls were too heavy. Thin those with depth to spare."
}

fn bears_its_food(wall: Wall, sea: Sea) -> Bool {
  List
    .filled_by(145 - wall.month, later => sea.food_depth(wall.month + later))
    .all(depth => depth <= wall.thickness * 25)
}

test "a cracked wall is to be thickened just when staying afloat wouldn't save it" (
  sketch: Sketch,
  sea: Sea,
) {
  set_time_limit(120s)
  plan = sketch.plan()
  said = advice(plan, sea, :cracked)
  for index, wall in plan.walls {
    if said.starts_with("Wall {index + 1} ") {
      expect said.contains("Thicken") == not bears_its_food(wall, sea)
    }
  }
}

// The plans that come of following each remedy for heavy walls that a report names.
fn remedies(said: Str, plan: Plan, sea: Sea) -> List<Plan> {
  var looser = plan, thinner = plan
  looser.coil.tightness = max(plan.coil.tightness - 10, 0)
  for index, wall in plan.walls {
    thin = Wall { ..wall, thickness: max(wall.thickness - 1, 2) }
    if bears_its_food(thin, sea) { thinner.set_thickness(index, thin.thickness) }
  }

  thickness = plan.walls[0].thickness
  fewer = Plan(plan.coil, max(plan.walls.size - 1, 2), thickness, thickness)
  [("loosen", looser), ("thin", thinner), ("fewer", fewer)]
    .filter(it => said.lower_ascii().contains(it.0))
    .map(it => it.1)
}

type Heavy = Int where 30 <= it <= 50

test "each remedy for heavy walls gives more lift at the age when it sank" (
  coil: Coil,
  count: WallCount,
  thickness: Heavy,
  sea: Sea,
) {
  set_time_limit(120s)
  expect_more_lift(Plan(coil, count, thickness, thickness), sea)
}

test "thinning gives more lift even where the thinner wall then cracks as it's sealed" {
  coil = Coil { widening: 34, tightness: 88 }
  expect Life(Plan(coil, 30, 45, 45), :twilight).at(0).shell.chambers[5].gas == 0.0
  expect_more_lift(Plan(coil, 30, 46, 46), :twilight)
}

// This is the lift before any of that month's cracks has cost some.
fn expect_more_lift(plan: Plan, sea: Sea) {
  life = Life(plan, sea)
  sank = finding(life, :sank) else return
  before = life.at(sank.spells[0].from).trial.balance
  for changed in remedies(sank.advice, plan, sea) {
    after = Life(changed, sea).at(sank.spells[0].from).trial.balance
    expect after.lift / after.weight > before.lift / before.weight
  }
}
