import test_tabs { BrowserTab, css }
import ../draw/paint { Lettering, at }
import ../helpers {
  FakeLettering, canvas_size, click_at, color, figures, on_chart, on_shell, open_plan, point, pull,
  read_frame, saved_text, shown_wall, texts_near,
}

with test_tabs

test "each wall hangs to its safe depth, and a thin one is red until it's thickened" {
  tab = open_plan()
  expect color(tab, "#chart", on_chart(tab, 27, 550)) == "#fff8ea"
  expect color(tab, "#chart", on_chart(tab, 39, 350)) == "#ff5d6c"
  expect color(tab, "#chart", on_chart(tab, 39, 550)) == "#1d2730"
  for _ in 0..8 { tab.click("Previous wall") }
  tab.type("Thickness", "21")
  expect color(tab, "#chart", on_chart(tab, 39, 525)) == "#fff8ea"
}

test "a drag moves and thickens a wall, as one step" {
  tab = open_plan()
  pull(tab, "#chart", on_chart(tab, 39, 100), on_chart(tab, 44, 400))
  tab.pointer_up()
  point(tab, "#chart", on_chart(tab, 30, 900))
  expect tab.value("Sealed at") == "44" and tab.value("Thickness") == "26"
  tab.press("ctrl+z")
  expect tab.value("Sealed at") == "39" and tab.value("Thickness") == "14"
  expect tab.is_disabled("Undo")
}

test "a wall that's dragged off the chart stops at its neighbor" {
  tab = open_plan()
  pull(tab, "#chart", on_chart(tab, 39, 350), on_chart(tab, 170, -900))
  expect tab.value("Sealed at") == "49" and tab.value("Thickness") == "2"
}

test "a click picks a wall or adds one, but does nothing on the labels" {
  tab = open_plan()
  click_at(tab, "#chart", on_chart(tab, 39, 900))
  click_at(tab, "#chart", on_chart(tab, -38, 500))
  expect tab.is_visible("Wall 7 of 16") and tab.is_disabled("Undo")
  click_at(tab, "#chart", on_chart(tab, 33, 900))
  expect tab.is_visible("Wall 7 of 17") and tab.value("Sealed at") == "33"
}

test "a right click picks no wall on Plan's chart, and no age on the cutaway's" {
  tab = open_plan()
  tab.right_click(css("#chart"))
  expect tab.is_visible("Wall 15 of 16") and tab.stored(:local, "notebook") is none
  tab.click("Cutaway")
  tab.right_click(css("#chart"))
  expect tab.is_visible("A life that left its marks")
}

test "Escape or Undo in the middle of a drag takes it back, and ends it" {
  tab = open_plan()
  pull(tab, "#chart", on_chart(tab, 39, 350), on_chart(tab, 44, 700))
  tab.press(each("escape", "ctrl+z"))
  point(tab, "#chart", on_chart(tab, 46, 800))
  tab.pointer_up()
  expect tab.value("Sealed at") == "39" and tab.is_disabled("Undo")
}

test "another tab's change in the middle of a drag ends it, and isn't saved over" {
  tab = open_plan()
  tab.type("Widening", "29")
  theirs = saved_text(tab).replace(`"widening":29`, `"widening":41`)
  pull(tab, "#chart", on_chart(tab, 39, 350), on_chart(tab, 44, 700))
  tab.store(:local, "notebook", theirs)
  point(tab, "#chart", on_chart(tab, 46, 800))
  tab.pointer_up()
  expect shown_wall(tab) == "Wall 7 of 16, 3 yr 3 mo, safe to 350 m"
  expect tab.value("Widening") == "41" and tab.stored(:local, "notebook") == theirs
}

test "an interrupted touch adds no wall, and takes back its drag" {
  tab = open_plan()
  touch(tab, [on_chart(tab, 33, 500)])
  tab.cancel_touch()
  expect tab.value("How many") == "16"
  touch(tab, [on_chart(tab, 131, 550), on_chart(tab, 131, 800)])
  expect tab.value("Thickness") == "32"
  tab.cancel_touch()
  expect tab.value("Thickness") == "22" and tab.is_disabled("Undo")
}

test "the last life's troubles are marked under the walls, in their own sea only" {
  tab = open_plan()
  expect color(tab, "#chart", on_chart(tab, 84, 1250)) != "#a58bff"
  tab.click("Cutaway")
  tab.click("Change the plan")
  expect color(tab, "#chart", on_chart(tab, 84, 1250)) == "#a58bff"
  tab.click("Ancient sea")
  expect color(tab, "#chart", on_chart(tab, 84, 1250)) != "#a58bff"
}

test "the scales that a wall is read against are true" with Lettering = FakeLettering {} {
  set_time_limit(120s)
  tab = open_plan()
  chart = read_frame(tab).chart
  for depth in 0..=1250 by 250 {
    expect texts_near(chart, on_chart(tab, -30, depth) - at(9.0, 0.0), 1.0) == ["{depth} m"]
  }

  for year in 0..=12 {
    expect texts_near(chart, on_chart(tab, year * 12, 1250) + at(0.0, 13.0), 1.0) == ["{year} yr"]
  }
}

test "an unsteady click picks a wall without thinning it" {
  tab = open_plan()
  pull(tab, "#chart", on_chart(tab, 39, 350), on_chart(tab, 39, 350) + at(1.0, -2.0))
  tab.pointer_up()
  expect tab.is_visible("Wall 7 of 16") and tab.value("Thickness") == "14"
}

// It's scrolled so that the chart is clear of the footer, or a finger's step would scroll it there.
fn open_phone() -> BrowserTab {
  tab = open_plan(window: (390, 760), has_touch_screen: true)
  tab.scroll_by(css("#stage"), 0.0, 60.0)
  tab
}

// Puts a finger on the chart and takes it through some places, and leaves it down.
fn touch(tab: BrowserTab, places: [Vector], finger: Int = 1) {
  tab.finger_down(css("#chart"), places[0].x, places[0].y, finger: finger)
  for place in places[1..] {
    tab.finger_move(css("#chart"), place.x, place.y, finger: finger)
  }
}

fn has_scrolled(tab: BrowserTab) -> Bool { tab.bounding_box(css("h1")).y < -80.0 }

test "a swipe up from the middle of the chart scrolls a phone, and a pinch there changes nothing" {
  set_time_limit(120s)
  tab = open_phone()
  middle = canvas_size(tab, "#chart") / 2.0
  touch(tab, [middle, middle - at(0.0, 100.0)])
  tab.finger_up()
  expect color(tab, "#chart", on_chart(tab, 50, 550)) == "#fff8ea"
  expect has_scrolled(tab) and tab.is_disabled("Undo")
  tab.scroll_by(css("#stage"), 0.0, -1000.0)
  touch(tab, [middle])
  touch(tab, [middle + at(20.0, 20.0), middle + at(60.0, 50.0)], finger: 2)
  tab.finger_move(css("#chart"), middle.x - 40.0, middle.y - 30.0)
  for finger in [1, 2] { tab.finger_up(finger: finger) }
  expect tab.is_disabled("Undo") and tab.stored(:local, "notebook") is none
}

test "a finger selects a wall by a tap, and then drags its end without scrolling, as one step" {
  set_time_limit(120s)
  tab = open_phone()
  expect tab.has_text(css("figcaption"), "A finger drags only the selected wall, by its round end.")
  top = tab.bounding_box(css("h1")).y
  touch(tab, [on_chart(tab, 39, 200)])
  tab.finger_up()
  touch(tab, [on_chart(tab, 39, 350), on_chart(tab, 39, 550)])
  tab.finger_up()
  expect tab.bounding_box(css("h1")).y == top
  expect shown_wall(tab) == "Wall 7 of 16, 3 yr 3 mo, safe to 550 m" and figures(tab) == [2, 0, 55]
  for button in ["Plan", "Undo"] { tab.click(button) }
  expect tab.value("Thickness") == "14" and tab.is_disabled("Undo")
}

// Wall 15 is selected, and its round end is at 550 m in month 131.
test "no swipe changes anything unless it starts on the selected wall's end, and one upward scrolls" {
  set_time_limit(120s)
  (month, depth) = each((131, 200), (131, 900), (119, 550), (39, 350), (33, 700), (-38, 500))
  tab = open_phone()
  (start, shown) = (on_chart(tab, month, depth), tab.screen())
  for way in [at(-40.0, 0.0), at(25.0, 20.0), at(0.0, 60.0), at(-10.0, -100.0)] {
    touch(tab, [start, start + way])
    tab.finger_up()
    expect tab.screen() == shown and tab.stored(:local, "notebook") is none
  }

  expect has_scrolled(tab)
}

test "no pinch changes anything, even if either finger is on the selected wall's end" {
  set_time_limit(120s)
  tab = open_phone()
  (end, shown) = (on_chart(tab, 131, 550), tab.screen())
  (gap, chart) = (on_chart(tab, 33, 700), css("#chart"))
  fingers = each(
    [(chart, end), (chart, gap)],
    [(chart, gap), (chart, end)],
    [(chart, end), (css("figcaption"), at(100.0, 20.0))],
    [(css("#stage"), on_shell(tab, 136)), (chart, end)],
  )
  spread = each(6.0, 40.0)
  for index, (target, place) in fingers {
    tab.finger_down(target, place.x, place.y, finger: index + 1)
  }

  for index, (target, place) in fingers {
    tab.finger_move(target, place.x, place.y + spread * F64(1 - index * 2), finger: index + 1)
  }

  for finger in [1, 2] { tab.finger_up(finger: finger) }
  expect tab.screen() == shown and tab.stored(:local, "notebook") is none
}

test "a tap selects or adds a wall even if it slips, and a drag of its end does nothing more" {
  set_time_limit(120s)
  tab = open_phone()
  touch(tab, [on_chart(tab, 119, 550), on_chart(tab, 119, 550) + at(0.0, -6.0)])
  tab.finger_up()
  expect shown_wall(tab) == "Wall 14 of 16, 9 yr 11 mo, safe to 550 m" and tab.is_disabled("Undo")
  touch(tab, [on_chart(tab, 33, 900)])
  tab.finger_up()
  expect shown_wall(tab) == "Wall 7 of 17, 2 yr 9 mo, safe to 550 m"

  // This begins nearer to the next wall, and is short enough to pass for a tap.
  start = on_chart(tab, 33, 550) + at(8.0, 0.0)
  touch(tab, [start, start + on_chart(tab, 33, 600) - on_chart(tab, 33, 550)])
  tab.finger_up()
  expect shown_wall(tab) == "Wall 7 of 17, 2 yr 9 mo, safe to 600 m"
  for _ in 0..2 { tab.click("Undo") }
  expect tab.value("How many") == "16" and tab.is_disabled("Undo")
}

test "the caption tells of fingers only on a touch screen" {
  expect not open_plan().has_text(css("figcaption"), "finger")
}
