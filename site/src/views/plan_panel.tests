import test_tabs { BrowserTab, css }
import ../helpers { Hand, level, open_plan, shown_walls, thumb_at }

with test_tabs

fn readings(tab: BrowserTab) -> List<Text> { tab.texts(css(".reading")) }

fn slide(tab: BrowserTab, label: Str, value: Int) { tab.type(label, "{value}") }

test "the sliders read back the plan" {
  tab = open_plan()
  slide(tab, "Widening", 30)
  slide(tab, "How many", 3)
  slide(tab, "Innermost thickness", 10)
  slide(tab, "Outermost thickness", 20)
  slide(tab, "Sealed at", 144)

  // An adult's last wall spans from 23.85 mm to 76.8 mm, and this one is 2% as thick as it's wide.
  expect readings(tab) == [
    "3.0× each turn",
    "whorls touch",
    "3 walls",
    "safe to 250 m",
    "safe to 500 m",
    "12 yr",
    "1.06 mm, safe to 500 m",
  ]
  expect tab.is_visible("Too thin: its food goes down to 520 m.")
  slide(tab, "Thickness", 21)
  expect tab.is_visible("Enough for food that goes down to 520 m.")
  tab.click("Previous wall")
  expect tab.value("Sealed at") == "56" and tab.value("Thickness") == "15"
}

test "a wall adds one chamber, and taking it out removes one" {
  tab = open_plan()
  tab.click("Add a wall behind this one")
  expect tab.is_visible("Wall 15 of 17") and tab.value("Sealed at") == "125"
  expect tab.name_of(css("#stage")) == "The planned shell, with 17 chambers"
  tab.click("Remove this wall")
  expect tab.name_of(css("#stage")) == "The planned shell, with 16 chambers"
  slide(tab, "How many", 2)
  expect tab.is_disabled("Remove this wall") and tab.is_visible("Wall 2 of 2")
  slide(tab, "How many", 48)
  expect tab.is_disabled("Add a wall behind this one")
}

test "Undo and Redo go a change at a time, even past Start over" {
  tab = open_plan()
  expect tab.is_disabled("Undo")
  slide(tab, "Tightness", 40)
  tab.click("Start over")
  expect tab.value("Tightness") == "100"
  tab.click("Undo")
  expect tab.value("Tightness") == "40"
  tab.click("Undo")
  expect tab.value("Tightness") == "100" and tab.is_disabled("Undo")
  tab.click("Redo")
  expect tab.value("Tightness") == "40"
}

test "each sea keeps its own plan, through a reload" {
  tab = open_plan()
  slide(tab, "Widening", 41)
  tab.click("Twilight deep")
  expect tab.is_disabled("Undo")
  slide(tab, "Widening", 22)
  tab.reload()
  expect tab.value("Widening") == "22"
  tab.click("Reef slope")
  expect tab.value("Widening") == "41"
}

test "two tabs share a plan, and neither can undo the other's work" {
  (first, second) = (open_plan(), open_plan())
  slide(first, "Widening", 41)
  slide(second, "Tightness", 30)
  expect readings(first)[..2] == ["4.1× each turn", "30%"] and first.is_disabled("Undo")
}

test "a damaged notebook gives way to the first draft" {
  plan = `{"coil":{"widening":30,"tightness":5},"walls":[]}`
  tab = open_plan(saved: `{"sea":"reef","entries":[{"sea":"reef","plan":` + plan + `}]}`)
  expect readings(tab)[..3] == ["2.8× each turn", "whorls touch", "16 walls"]
}

test "walls that a slider respaced on its way out and back can be put back by Undo" {
  tab = open_plan()
  for _ in 0..8 { tab.click("Previous wall") }
  tab.point_at("How many", 100.0, 11.0)
  tab.pointer_down()
  tab.point_at("How many", 200.0, 11.0)
  tab.point_at("How many", 100.0, 11.0)
  tab.pointer_up()
  expect tab.value("How many") == "16" and tab.value("Thickness") == "22"
  expect tab.is_enabled("Undo")
  tab.click("Undo")
  expect tab.value("Thickness") == "14"
}

// Drags a slider's thumb along by each of some distances in turn, and lets go above the slider.
fn drag_thumb(tab: BrowserTab, slider: Str, distances: [F64], hand: Hand) {
  var place = thumb_at(tab, slider, level(tab, slider))
  hand.hold(tab, slider, place)
  for distance in distances {
    place.x += distance
    hand.move_to(tab, slider, place)
    place.y = -30.0
  }

  hand.let_go(tab)
}

test "once any slider is let go, whatever it changed is saved, as one step for Undo" {
  set_time_limit(120s)
  (hand, way_back) = (each(Hand.all), each(0.0, 60.0))
  tab = open_plan()
  tab.press_in("Thickness", "end")
  labels = [
    "Widening",
    "Tightness",
    "How many",
    "Innermost thickness",
    "Outermost thickness",
    "Sealed at",
    "Thickness",
  ]
  expect tab.count(css("input")) == labels.size
  for label in labels {
    (shown, saved) = (readings(tab), tab.stored(:local, "notebook"))
    drag_thumb(tab, label, [-60.0, way_back], hand)
    has_changed = readings(tab) != shown
    expect has_changed or way_back > 0.0
    expect (label, tab.stored(:local, "notebook") != saved) == (label, has_changed)
    if has_changed { tab.press("ctrl+z") }
    expect readings(tab) == shown
  }
}

test "a thickness slider leaves a moved wall where it is, and is one step for Undo" {
  set_time_limit(120s)
  tab = open_plan()
  slide(tab, "Sealed at", 125)
  slide(tab, "Outermost thickness", 37)
  graded = shown_walls(tab)
  expect graded.size == 16 and graded[14].month == 125
  expect [0, 6, 14, 15].map(index => graded[index].safe_depth()) == [550, 700, 900, 925]

  tab.click("Undo")
  undone = shown_walls(tab)
  expect undone[14].month == 125
  expect undone.map(wall => wall.safe_depth())
    == List.filled_by(16, index => if index == 6 { 350 } else { 550 })
}

test "How many respaces a moved wall, as the panel says" {
  tab = open_plan()
  expect tab.is_visible(
    "“How many” respaces and regrades them. The other two regrade them where they stand."
  )
  slide(tab, "Sealed at", 125)
  slide(tab, "How many", 17)
  slide(tab, "How many", 16)
  expect tab.is_visible("Wall 15 of 16") and tab.value("Sealed at") == "131"
}

test "the chosen wall is selected again when the plan has enough walls for it once more" {
  set_time_limit(120s)
  tab = open_plan()
  slide(tab, "How many", 4)
  slide(tab, "Thickness", 30)
  tab.click("Remove this wall")
  expect tab.is_visible("Wall 3 of 3")
  slide(tab, "How many", 16)
  expect tab.is_visible("Wall 15 of 16")

  // Adding a wall chooses it.
  slide(tab, "How many", 4)
  tab.click("Add a wall behind this one")
  expect tab.is_visible("Wall 4 of 5") and tab.value("Sealed at") == "113"
}

test "even the earliest wall can be changed in Plan, since no month has been lived" {
  set_time_limit(120s)
  tab = open_plan()
  slide(tab, "How many", 3)
  for _ in 0..2 { tab.click("Previous wall") }
  slide(tab, "Thickness", 30)
  slide(tab, "Sealed at", -29)
  tab.click("Add a wall behind this one")
  expect shown_walls(tab)[..2].map(wall => (Int(wall.month), wall.safe_depth()))
    == [(-30, 750), (-29, 750)]
}
