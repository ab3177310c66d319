import test_tabs { css, open_tab }
import ../helpers { canvas_size, color }
import ../rules/examples { worked_example }
import ../rules/sea { Sea }

with test_tabs

test "the animal is drawn at the tilt on its gauge, with its lift straight over its weight" {
  (sea, reading, degrees) = each((Sea.ancient, "37° up", 37.0), (Sea.twilight, "12° down", -12.0))
  tab = open_tab("/")
  tab.click(sea.title)
  tab.click("Show one that works")
  tab.click("Hatch it")
  tab.type("Age", "140")
  expect tab.texts(css(".figure"))[2] == reading

  // The camera is turned by the gauge's reading here, and not by the two centers.
  life = Life(worked_example(sea), sea)
  swing = (degrees - 45.0) / 360.0 - mouth_at(140.0)
  camera = follow(life.plan.coil, canvas_size(tab, "#stage"), 140.0, swing)
  balance = life.at(140).balance
  (weight, lift) = (camera.show(balance.weight_center), camera.show(balance.lift_center))
  expect lift.x.is_near(weight.x, 1.5) and lift.y < weight.y
  expect color(tab, "#stage", lift) == "#5ff2e0" and color(tab, "#stage", weight) == "#fff8ea"

  neck = camera.show(life.plan.coil.section(mouth_at(140.0)).across(0.5))
  pupil = neck + at(0.17, -0.25).rotated(-degrees / 360.0) * camera.width(mouth_at(140.0))
  expect color(tab, "#stage", pupil) == "#071a26"
}

test "the water lies in the newest chamber, and the food is drawn where the gauge says" {
  tab = open_tab("/")
  tab.click("Ancient sea")
  tab.click("Show one that works")
  tab.click("Hatch it")
  tab.type("Age", "140")
  life = Life(worked_example(:ancient), :ancient)
  now = life.at(140)
  camera = follow(life.plan.coil, canvas_size(tab, "#stage"), 140.0, now.balance.swing())

  [drained, newest] = now.shell.chambers[25..] else panic("it should have 27 chambers")
  expect drained.gas == 1.0 and newest.gas < 0.3
  for chamber in [drained, newest] {
    middle = camera.spot(mix(chamber.room.from, chamber.room.to, 0.5), 0.4)
    expect (color(tab, "#stage", middle) == "#1f7f9c") == (chamber == newest)
  }

  expect tab.has_text(css(".detail"), "Its food is 43° up")
  width = camera.width(mouth_at(140.0))
  neck = camera.show(life.plan.coil.section(mouth_at(140.0)).across(0.5))
  food = neck + polar(width * 0.22, -127.0 / 360.0) + polar(width * 1.62, -43.0 / 360.0)

  // The shrimp's back arches just over that point.
  expect [2.0, 4.0, 6.0].any(rise => color(tab, "#stage", food - at(0.0, rise)) == "#9be58a")
}
