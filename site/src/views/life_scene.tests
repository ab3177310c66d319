import test_tabs { BrowserTab, css, wait }
import ../helpers { click_at, gauges, gauges_at, level, on_chart, open_life, open_plan }

with test_tabs

test "the animal grows at the chosen speed, and waits while it's paused" {
  tab = open_plan()
  tab.set_frame_rate(5)
  tab.click("Hatch it")
  expect tab.texts(css(".age")) == ["in the egg"]
  expect tab.texts(css(".pill")) == ["Safe until it hatches"]
  wait(3s)
  tab.click("Pause")
  paused_at = level(tab, "Age")
  expect 2 <= paused_at <= 7
  wait(2s)
  expect level(tab, "Age") == paused_at
  tab.click("Fast")
  tab.click("Play")
  wait(2s)
  expect 40 <= level(tab, "Age") - paused_at <= 49
}

test "a chamber is added in the month of its wall" {
  tab = open_life(26)
  expect gauges(tab)[3] == "5 sealed, 0 cracked"
  expect gauges_at(tab, 27)[3] == "6 sealed, 0 cracked"
}

test "the thin wall holds above the depth that's shown for it, and cracks below it" {
  // The food goes from 330 m in month 72 to 430 m in month 108.
  tab = open_life(79)
  expect gauges(tab)[1] == "349 m"
  expect tab.is_visible("Its weakest sound wall is safe to 350 m.")
  expect tab.texts(css(".pill")) == ["Afloat and feeding"]
  tab.type("Age", "80")
  expect tab.texts(css(".cracked .gauge-reading")) == ["352 m"]
    and tab.texts(css(".pill")) == ["Crack!"]
  expect tab.is_visible("Its weakest sound wall is safe to 550 m.")
  expect gauges(tab)[3] == "10 sealed, 1 cracked"
}

test "Undo's keys leave the plan alone while it's being lived" {
  tab = open_plan()
  tab.type("Widening", "40")
  tab.click("Hatch it")
  tab.press("ctrl+z")
  tab.click("Plan")
  expect tab.value("Widening") == "40"
}

test "a double click on Hatch it doesn't skip the life" {
  tab = open_plan()
  tab.double_click(css("footer button"))
  expect tab.texts(css(".age")) == ["in the egg"]
}

test "a sunken shell gets no lift from a wall that never held" {
  tab = open_plan()
  tab.click("Show one that works")
  tab.type("Innermost thickness", "10")
  tab.type("Outermost thickness", "10")
  tab.click("Hatch it")
  for (month, depth) in [(70, 473), (71, 476), (72, 480)] {
    expect gauges_at(tab, month)[..2] == ["0% of its weight", "{depth} m"]
  }

  expect gauges_at(tab, 71)[2..] == ["145° up", "18 sealed, 18 cracked"]
}

// Hatches the first draft with another thickness for wall 4, which is sealed in month 4. The food
// is then at 131 m.
fn hatch_with_fourth_wall(thickness: Int) -> BrowserTab {
  tab = open_plan()
  click_at(tab, "#chart", on_chart(tab, 4, 550))
  tab.type("Thickness", "{thickness}")
  tab.click("Hatch it")
  tab
}

test "a wall that cracks as it's sealed sinks the animal in that same month" {
  tab = hatch_with_fourth_wall(5)
  expect gauges_at(tab, 4)[..2] == ["86% of its weight", "221 m"]
  expect tab.texts(css(".pill")) == ["Sinking", "Crack!"]
  tab.click("Cutaway")
  tab.click("Every chamber")
  expect tab.texts(css(".fate"))[3] == "Cracked at 221 m, aged 4 mo"
}

test "a new wall holds if its own chamber's gas keeps it shallow enough" {
  tab = hatch_with_fourth_wall(6)
  expect gauges_at(tab, 4)[..2] == ["100% of its weight", "131 m"]
  expect gauges(tab)[3] == "4 sealed, 0 cracked"
}

test "on a laptop, the age, Play and the wall's controls are all in sight at once" {
  set_time_limit(120s)
  (width, height) = each((1024, 600), (1366, 650), (1440, 790))
  tab = open_plan(window: (width, height))

  // The panel is left scrolled to the foot of the report.
  tab.click("Cutaway")
  tab.scroll_by(css(".panel"), 0.0, 1000.0)
  tab.click("Sank at 7 yr")
  tab.scroll_by(css(".gauges"), 0.0, 1000.0)
  (top, foot) = (tab.bounding_box(css(".panel")).y, tab.bounding_box(css("footer")).y)
  for target in [css(".age"), css("#age"), css(".transport"), css(".paused-wall")] {
    box = tab.bounding_box(target)
    expect top <= box.y and box.y + box.height <= min(foot, F64(height))
  }

  last_gauge = tab.bounding_box(css(".gauges > :last-child"))
  expect last_gauge.y + last_gauge.height <= foot + 1.0
}

test "Play at the last age starts again from the egg" {
  tab = open_life(144)
  tab.click("Play")
  expect tab.is_visible("Pause") and tab.texts(css(".age")) == ["in the egg"]
}

test "the gauges weigh a hatchling in milligrams, and say when no chamber is sound" {
  set_time_limit(120s)
  tab = open_life(0)
  expect tab.has_text(css(".gauges"), "Gas lifts 153.8 mg of 153.8 mg under water.")
  tab.click("Plan")
  tab.type("Innermost thickness", "2")
  tab.type("Outermost thickness", "2")
  tab.click("Hatch it")
  [_, depth, _, chambers] = gauges_at(tab, 12) else panic("there aren't four gauges")
  expect depth == "303 m" and chambers == "4 sealed, 4 cracked"
  expect tab.is_visible("It has no sound chambers.")
}
