import test_tabs { css, open_tab }
import ../draw/paint { Lettering, at }
import ../helpers { FakeLettering, click_at, color, on_chart, point, pull, read_frame, texts_near }

with test_tabs

test "each wall hangs to its safe depth, and a thin one is red until it's thickened" {
  tab = open_tab("/")
  expect color(tab, "#chart", on_chart(tab, 27, 550)) == "#fff8ea"
  expect color(tab, "#chart", on_chart(tab, 39, 350)) == "#ff5d6c"
  expect color(tab, "#chart", on_chart(tab, 39, 550)) == "#1d2730"
  for _ in 0..8 { tab.click("Previous wall") }
  tab.type("Thickness", "21")
  expect color(tab, "#chart", on_chart(tab, 39, 525)) == "#fff8ea"
}

test "a drag moves and thickens a wall, as one step" {
  tab = open_tab("/")
  pull(tab, "#chart", on_chart(tab, 39, 100), on_chart(tab, 44, 400))
  tab.pointer_up()
  point(tab, "#chart", on_chart(tab, 30, 900))
  expect tab.value("Sealed at") == "44" and tab.value("Thickness") == "26"
  tab.press("ctrl+z")
  expect tab.value("Sealed at") == "39" and tab.value("Thickness") == "14"
  expect tab.is_disabled("Undo")
}

test "a wall that's dragged off the chart stops at its neighbor" {
  tab = open_tab("/")
  pull(tab, "#chart", on_chart(tab, 39, 350), on_chart(tab, 170, -900))
  expect tab.value("Sealed at") == "49" and tab.value("Thickness") == "2"
}

test "a click picks a wall or adds one, but does nothing on the labels" {
  tab = open_tab("/")
  click_at(tab, "#chart", on_chart(tab, 39, 900))
  click_at(tab, "#chart", on_chart(tab, -38, 500))
  expect tab.is_visible("Wall 7 of 16") and tab.is_disabled("Undo")
  click_at(tab, "#chart", on_chart(tab, 33, 900))
  expect tab.is_visible("Wall 7 of 17") and tab.value("Sealed at") == "33"
}

test "Escape or Undo in the middle of a drag takes it back, and ends it" {
  tab = open_tab("/")
  pull(tab, "#chart", on_chart(tab, 39, 350), on_chart(tab, 44, 700))
  tab.press(each("escape", "ctrl+z"))
  point(tab, "#chart", on_chart(tab, 46, 800))
  tab.pointer_up()
  expect tab.value("Sealed at") == "39" and tab.is_disabled("Undo")
}

test "a second finger is ignored, and an interrupted touch leaves no wall behind" {
  tab = open_tab("/")
  (first, second) = (on_chart(tab, 33, 500), on_chart(tab, 56, 500))
  tab.finger_down(css("#chart"), first.x, first.y)
  tab.finger_down(css("#chart"), second.x, second.y, finger: 2)
  expect tab.value("How many") == "17"
  tab.cancel_touch()
  expect tab.value("How many") == "16"
}

test "the last life's troubles are marked under the walls, in their own sea only" {
  tab = open_tab("/")
  expect color(tab, "#chart", on_chart(tab, 84, 1250)) != "#a58bff"
  tab.click("Cutaway")
  tab.click("Change the plan")
  expect color(tab, "#chart", on_chart(tab, 84, 1250)) == "#a58bff"
  tab.click("Ancient sea")
  expect color(tab, "#chart", on_chart(tab, 84, 1250)) != "#a58bff"
}

test "the scales that a wall is read against are true" with Lettering = FakeLettering {} {
  set_time_limit(120s)
  tab = open_tab("/")
  chart = read_frame(tab).chart
  for depth in 0..=1250 by 250 {
    expect texts_near(chart, on_chart(tab, -30, depth) - at(9.0, 0.0), 1.0) == ["{depth} m"]
  }

  for year in 0..=12 {
    expect texts_near(chart, on_chart(tab, year * 12, 1250) + at(0.0, 13.0), 1.0) == ["{year} yr"]
  }
}

test "an unsteady click picks a wall without thinning it" {
  tab = open_tab("/")
  pull(tab, "#chart", on_chart(tab, 39, 350), on_chart(tab, 39, 350) + at(1.0, -2.0))
  tab.pointer_up()
  expect tab.is_visible("Wall 7 of 16") and tab.value("Thickness") == "14"
}
