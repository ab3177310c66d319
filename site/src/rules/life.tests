import ./coil { Coil }
import ./sketches { Sketch }

test "any plan grows into the chambers that it drew" (sketch: Sketch, sea: Sea) {
  set_time_limit(120s)
  plan = sketch.plan()
  life = Life(plan, sea)
  chambers = life.at(last_month).shell.chambers
  expect chambers.map(chamber => chamber.room.wall) == plan.walls
  expect chambers.all(chamber => chamber.room.from < chamber.room.to)
  for now in life.months {
    expect now.shell.chambers.all(chamber => 0.0 <= chamber.gas <= 1.0)
    expect 0.0 <= now.balance.lift <= now.balance.weight * 1.001
    expect now.balance.tilt(F64(now.month)).is_finite()
  }
}

test "a new wall is tried with its chamber's gas, and a crack takes away that gas alone" (
  sketch: Sketch,
  sea: Sea,
) {
  set_time_limit(120s)
  life = Life(sketch.plan(), sea)
  for month in first_month + 1..=last_month {
    var tried = copy life.at(month - 1).shell
    due = life.plan.walls.first_where(wall => wall.month == month)
    if due is some(wall) { tried.seal(wall) }
    tried.pump(weigh(tried, F64(month)).amount)

    balance = Balance.of(tried, F64(month))
    var depth = sea.food_depth(month)
    if month >= 0 { depth += 10 * (95 - balance.lift_percent()).clamp(0, 15) }
    expect life.at(month).trial == Trial { balance, depth }

    var gas = tried.chambers.map(chamber => chamber.gas)
    chambers = life.at(month).shell.chambers
    if month >= 0 and due is some(wall) {
      holds = depth <= 25 * wall.thickness
      expect (chambers[gas.size - 1].crack is none) == holds
      if not holds { gas[gas.size - 1] = 0.0 }
    }

    expect chambers.map(chamber => chamber.gas) == gas
  }
}

fn nautilus() -> Plan { Plan(Coil { widening: 30, tightness: 100 }, 30, 22, 22) }

test "a shell like a real nautilus's floats upright on the reef at every age" {
  life = Life(nautilus(), :reef)
  expect not life.months.any(now => now.is_sinking() or now.is_tipped() or now.is_cracking())
  expect (life.at(0).tilt(), life.at(144).depth) == (-13, 520)
}

test "one thin wall cracks in the first month that the food is below it" {
  var plan = nautilus()
  plan.set_thickness(3, 8)
  life = Life(plan, :reef)

  // The wall is safe to 200 m. The food is at just that depth in month 29, and at 203 m in
  // month 30.
  cracks = life.at(last_month).shell.chambers.filter_map(chamber => chamber.crack)
  expect cracks.map(crack => (Int(crack.month), crack.depth)) == [(30, 203)]
}

test "sinking can take a shell below walls that were enough for its food" {
  life = Life(Plan(Coil { widening: 30, tightness: 100 }, 6, 22, 22), :reef)
  expect life.months.any(now => now.is_cracking() and now.is_sinking())
  expect life.at(last_month).depth == 670
}
