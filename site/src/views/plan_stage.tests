import test_tabs { css }
import ../draw/paint { Lettering }
import ../helpers {
  FakeLettering, canvas_size, click_at, color, grade_walls, on_shell, open_plan, pull, read_frame,
  texts_near,
}
import ../rules/coil { Coil }
import ../rules/sketches { Sketch }

with test_tabs

test "a wall is dragged round the coil, and is drawn where it's dropped" {
  tab = open_plan()
  expect color(tab, "#stage", on_shell(tab, 119)) == "#fff8ea"
  pull(tab, "#stage", on_shell(tab, 119), on_shell(tab, 124))
  tab.pointer_up()
  expect tab.is_visible("Wall 14 of 16") and tab.value("Sealed at") == "124"
  expect color(tab, "#stage", on_shell(tab, 124)) == "#5ff2e0"
  expect color(tab, "#stage", on_shell(tab, 119)) != "#fff8ea"
}

test "a click in a chamber splits it, and one on the body or the sea doesn't" {
  tab = open_plan()
  click_at(tab, "#stage", at(400.0, 380.0))
  click_at(tab, "#stage", at(60.0, 200.0))
  expect tab.is_disabled("Undo")
  click_at(tab, "#stage", on_shell(tab, 136))
  click_at(tab, "#stage", on_shell(tab, 136))
  expect tab.is_visible("Wall 16 of 17") and tab.value("Sealed at") == "136"
}

test "an unsteady click beside a small wall picks it without moving it" {
  tab = open_plan()
  pull(tab, "#stage", on_shell(tab, 64), on_shell(tab, 64) + at(1.0, 1.0))
  tab.pointer_up()
  expect tab.is_visible("Wall 9 of 16") and tab.value("Sealed at") == "62"
}

test "each chamber that has room shows its own wall's safe depth"
    with Lettering = FakeLettering {} {
  set_time_limit(120s)
  tab = open_plan()
  grade_walls(tab)
  stage = read_frame(tab).stage
  expect stage.size == 5
  for (month, depth) in [(90, 800), (102, 850), (114, 900), (125, 950), (137, 1000)] {
    expect texts_near(stage, on_shell(tab, month), 20.0) == ["{depth} m"]
  }

  tab.type("Thickness", "3")
  expect texts_near(read_frame(tab).stage, on_shell(tab, 125), 20.0) == ["75 m"]
}

test "on a large screen, a click near a chamber's rim adds a wall" {
  tab = open_plan(window: (1920, 1200))
  tab.type("Widening", "45")
  coil = Coil { widening: 45, tightness: 100 }
  camera = plan_camera(coil, canvas_size(tab, "#stage"))
  click_at(tab, "#stage", camera.spot(coil.rear_at(137.5), 0.875))
  expect tab.value("How many") == "17"
}

test "the note under the shell says when there's no room for another wall" {
  tab = open_plan()
  tab.type("How many", "48")
  expect tab.texts(css(".stage .note"))
    == ["Drag a wall to move it. A shell can't have more than 48."]
  tab.click("Remove this wall")
  expect tab.texts(css(".stage .note"))
    == ["Drag a wall to move it. Click in a chamber to add one."]
}

type Percent = Int where 0 <= it <= 100

test "at any size, every place between the walls takes a click, and the sea doesn't" (
  sketch: Sketch,
  across: Percent,
) {
  set_time_limit(120s)
  plan = sketch.plan()
  for size in [at(342.0, 304.0), at(882.0, 487.0), at(1362.0, 819.0)] {
    camera = plan_camera(plan.coil, size)
    for month in -22..144 by 15 {
      place = camera.spot(plan.coil.rear_at(F64(month) + 0.5), F64(across) / 100.0)
      expect target_under(plan, pointer_at(place, size)) is not none
    }

    rim = camera.spot(plan.coil.rear_at(144.0 - F64(across) / 5.0), 1.0)
    sea = rim + (rim - camera.axis) * (size.y * 0.04 / (rim - camera.axis).length())
    expect target_under(plan, pointer_at(sea, size)) is none
  }
}

fn pointer_at(place: Vector, size: Vector) -> PointerEvent {
  PointerEvent { x: place.x, y: place.y, width: size.x, height: size.y }
}
