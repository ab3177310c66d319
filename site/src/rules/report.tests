import ./examples { first_draft, worked_example }
import ./sea { Sea }
import ./sketches { Sketch }

test "every sea can be lived in, though not by its first draft" {
  for sea in Sea.all {
    expect findings(Life(worked_example(sea), sea)).is_empty()
    expect not findings(Life(first_draft(sea), sea)).is_empty()
  }
}

test "a shell whose every wall cracks isn't swung round by each new one" {
  var plan = first_draft(:reef)
  plan.grade(2, 2)
  expect findings(Life(plan, :reef)).map(it => it.summary)
    == ["Sank for 144 months", "Cracked 16 chambers"]
}

// This works from the plan and the depths alone, and never looks at a chamber.
test "the report counts the walls that went too deep, and names the first" (
  sketch: Sketch,
  sea: Sea,
) {
  set_time_limit(120s)
  plan = sketch.plan()
  life = Life(plan, sea)
  var failures = List<(Int, Text, Bool)>()
  for index, wall in plan.walls {
    safe = wall.thickness * 25
    now = life.months.first_where(it => it.month >= max(wall.month, 0) and it.depth > safe)
      else continue
    story = "Wall {index + 1} was safe to {safe} m, and the animal went to {now.depth} m."
    was_taken_down = safe >= now.trial.depth
    failures.push((now.month, story, was_taken_down))
  }

  found = findings(life).first_where(it => it.trouble == :cracked)
  expect (found is none) == failures.is_empty()
  if found is some(cracked) {
    failures.sort_by(it => (it.0, it.2))
    expect cracked.summary.starts_with("Cracked {failures.size} chamber")
    expect cracked.spells[0].from == failures[0].0 and cracked.advice.starts_with(failures[0].1)
  }
}

test "a spell of cracks counts those of all its months, and no others" {
  var plan = worked_example(:reef)

  // Walls 31 and 32 crack as they're sealed, and wall 4 in month 30.
  plan.set_thickness(3, 8)
  for month in [143, 144] {
    plan.set_thickness(plan.add_wall(month) else panic("no room"), 2)
  }

  life = Life(plan, :reef)
  expect spells(life, :cracked).map(spell => what_cracked(life, spell))
    == ["Wall 4 (safe to 200 m)", "2 chambers cracked"]
}
