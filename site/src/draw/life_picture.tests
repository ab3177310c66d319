import test_tabs { BrowserTab, css, wait }
import ../helpers {
  FakeLettering, Writing, canvas_size, color, gauges, gauges_at, open_life, open_plan, read_frame,
  texts_near,
}
import ../rules/examples { worked_example }
import ../rules/plan { Plan }
import ../rules/sea { Sea }
import ./paint { Lettering }

with test_tabs

test "the animal is drawn at the tilt on its gauge, with its lift straight over its weight" {
  (sea, reading, degrees) = each((Sea.ancient, "37° up", 37.0), (Sea.twilight, "12° down", -12.0))
  tab = open_plan(sea: sea.title)
  tab.click("Show one that works")
  tab.click("Hatch it")
  expect gauges_at(tab, 140)[2] == reading

  // The camera is turned by the gauge's reading here, and not by the two centers.
  life = Life(worked_example(sea), sea)
  swing = (degrees - 45.0) / 360.0 - mouth_at(140.0)
  camera = follow(life.plan.coil, canvas_size(tab, "#stage"), 140.0, swing)
  balance = life.at(140).balance
  (weight, lift) = (camera.show(balance.weight_center), camera.show(balance.lift_center))
  expect lift.x.is_near(weight.x, 1.5) and lift.y < weight.y
  expect color(tab, "#stage", lift) == "#5ff2e0" and color(tab, "#stage", weight) == "#fff8ea"

  neck = camera.show(life.plan.coil.section(mouth_at(140.0)).across(0.5))
  pupil = neck + at(0.17, -0.25).rotated(-degrees / 360.0) * camera.width(mouth_at(140.0))
  expect color(tab, "#stage", pupil) == "#071a26"
}

test "the water lies in the newest chamber, and the food is drawn where the gauge says" {
  tab = open_plan(sea: "Ancient sea")
  tab.click("Show one that works")
  tab.click("Hatch it")
  tab.type("Age", "140")
  life = Life(worked_example(:ancient), :ancient)
  now = life.at(140)
  camera = follow(life.plan.coil, canvas_size(tab, "#stage"), 140.0, now.balance.swing())

  [drained, newest] = now.shell.chambers[25..] else panic("it should have 27 chambers")
  expect drained.gas == 1.0 and newest.gas < 0.3
  for chamber in [drained, newest] {
    middle = camera.spot(mix(chamber.room.from, chamber.room.to, 0.5), 0.4)
    expect (color(tab, "#stage", middle) == "#1f7f9c") == (chamber == newest)
  }

  expect tab.has_text(css(".detail"), "Its food is 43° up")
  width = camera.width(mouth_at(140.0))
  neck = camera.show(life.plan.coil.section(mouth_at(140.0)).across(0.5))
  food = neck + polar(width * 0.22, -127.0 / 360.0) + polar(width * 1.62, -43.0 / 360.0)

  // The shrimp's back arches just over that point.
  expect [2.0, 4.0, 6.0].any(rise => color(tab, "#stage", food - at(0.0, rise)) == "#9be58a")
}

// All of its chambers crack in month 30, so by month 31 it has flooded and sunk.
fn flooding_life() -> Life {
  Life(Plan(Coil { widening: 28, tightness: 100 }, 16, 8, 8), :reef)
}

fn weighted(from: Vector, to: Vector, share: F64) -> Vector { from * (1.0 - share) + to * share }

test "the centers, the depth and the gas go evenly from each month's to the next's" {
  life = flooding_life()
  for month in -30..144 {
    (now, next) = (life.at(month), life.at(month + 1))
    for share in [0.0, 0.25, 0.5, 0.875, 1.0] {
      seen = glide(life, F64(month) + share)
      weight = weighted(now.balance.weight_center, next.balance.weight_center, share)
      lift = weighted(now.balance.lift_center, next.balance.lift_center, share)
      expect (seen.balance.weight_center - weight).length() < 1e-9
      expect (seen.balance.lift_center - lift).length() < 1e-9
      expect seen.depth == F64(now.depth) * (1.0 - share) + F64(next.depth) * share
      for index, chamber in now.shell.chambers {
        gas = chamber.gas * (1.0 - share) + next.shell.chambers[index].gas * share
        expect seen.chambers[index].gas.is_near(gas, 1e-9)
      }
    }
  }
}

test "as it plays, weight and lift glide toward the next month's"
    with Lettering = FakeLettering {} {
  set_time_limit(120s)
  tab = open_plan()
  tab.set_frame_rate(10)
  tab.type("Innermost thickness", "8")
  tab.type("Outermost thickness", "8")
  tab.click("Hatch it")
  tab.click("Slow")
  tab.type("Age", "29")
  size = canvas_size(tab, "#stage")
  tab.click("Play")
  stage = read_frame(tab, during: 1200ms).stage

  // That's five frames to a month. Each arrow's name is 51 pixels from its center.
  life = flooding_life()
  (now, next) = (life.at(30).balance, life.at(31).balance)
  expect (now.lift_center - next.lift_center).length() > 2.0
  for share in [0.0, 0.2, 0.4, 0.6, 0.8, 1.0] {
    weight = weighted(now.weight_center, next.weight_center, share)
    lift = weighted(now.lift_center, next.lift_center, share)
    camera = follow(life.plan.coil, size, 30.0 + share, 0.25 - (lift - weight).turns())
    expect texts_near(stage, camera.show(weight) + at(0.0, 51.0), 0.01) == ["weight"]
    expect texts_near(stage, camera.show(lift) - at(0.0, 51.0), 0.01) == ["lift"]
  }
}

// Where the arrows' names are written, and the colors on a line across the shell.
fn pose(tab: BrowserTab) -> (List<Writing>, List<Text>) {
  size = canvas_size(tab, "#stage")
  writings = read_frame(tab).stage
  expect writings.any(it => it.text == "lift")
  expect color(tab, "#stage", at(size.x / 2.0, size.y - 2.0)) != "#1d2730"
  (
    writings,
    List.filled_by(8, step => color(tab, "#stage", focus(size) + at(F64(step * 20 - 70), -60.0))),
  )
}

test "paused just short of a month, the animal is as at its age, and no change to a wall moves it"
    with Lettering = FakeLettering {} {
  set_time_limit(120s)
  tab = open_life(84)
  at_seven = pose(tab)
  tab.type("Age", "83")
  tab.click("Slow")
  tab.set_frame_rate(20)
  tab.click("Play")
  wait(950ms)
  tab.click("Pause")
  expect tab.texts(css(".age")) == ["7 yr"] and gauges(tab)[1..3] == ["373 m", "14° up"]
  paused = pose(tab)
  tab.type("Thickness", "2")
  expect tab.is_visible("Wall 11 of 16") and pose(tab) == paused
  tab.click("Remove this wall")
  expect tab.is_visible("Wall 11 of 15") and pose(tab) == paused
  expect paused == at_seven
}
