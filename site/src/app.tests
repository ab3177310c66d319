import test_tabs { BrowserTab, css, wait }
import ./helpers { ask, open_cutaway, open_plan }

with test_tabs

test "README.md's example goes from the reef's first draft to a life with no trouble" {
  set_time_limit(120s)
  tab = open_plan()
  for button in ["Hatch it", "Skip to the cutaway"] { tab.click(button) }
  expect tab.texts(css(".finding h3"))
    == ["Sank for 3 months", "Cracked 1 chamber", "Tipped from its food for 48 months"]
  offers = ask(tab)
  expect offers.size == 3 and offers[0] == "Widening: 3.0× each turn"
  expect tab.texts(css(".offer dd"))[3] == "52 → 4"
  tab.click("Try it: {offers[0]}")
  expect tab.texts(css(".finding h3")) == ["Sank for 3 months", "Cracked 1 chamber"]
  expect ask(tab)[0] == "How many: 19 walls" and tab.texts(css(".offer dd"))[3] == "4 → 0"
  tab.click("Try it: How many: 19 walls")
  expect tab.is_visible("Upright at every age")
  tab.click("Change the plan")
  expect tab.is_visible("Show one that works")
}

test "a shell is drawn in the middle of the canvas" {
  tab = open_plan()
  expect tab.color_at(css("#stage"), 400.0, 380.0).r > 150
}

test "the water is darker in a deeper sea" {
  tab = open_plan()
  expect tab.color_at(css("#stage"), 20.0, 80.0).g > 70
  tab.click("Twilight deep")
  expect tab.color_at(css("#stage"), 20.0, 80.0).g < 30
}

test "every scene fits a phone, and the shell stays in view while it's being changed" {
  tab = open_plan(window: (360, 740))
  for scene in ["Life", "Cutaway", "Plan"] {
    tab.click(scene)
    expect not tab.overflows_horizontally(css("html"))
  }

  tab.click("Remove this wall")
  expect tab.bounding_box(css("#stage")).y >= 0.0
}

test "the most extreme plans can be lived through" {
  set_time_limit(120s)
  tab = open_plan()
  tab.set_frame_rate(4)
  (widening, tightness) = each(("20", "100"), ("45", "0"))
  count = each("2", "48")
  tab.type("Widening", widening)
  tab.type("Tightness", tightness)
  tab.type("How many", count)
  tab.type("Innermost thickness", "2")
  tab.type("Outermost thickness", "2")
  tab.click("Hatch it")
  tab.click("Fast")
  wait(9s)
  expect tab.is_visible("Cracked {count} chambers")
}

test "random use doesn't break the page" {
  set_time_limit(120s)
  tab = open_plan()
  tab.set_frame_rate(4)
  tab.run_random_steps(60)
}

fn swipe_up(tab: BrowserTab, target: Str, x: F64, y: F64) {
  tab.finger_down(target, x, y)
  top = tab.bounding_box(css("h1")).y
  tab.finger_move(target, x + 10.0, y - 100.0)
  tab.finger_up()
  expect tab.bounding_box(css("h1")).y < min(top, 0.0)
}

test "on a phone, scrolling down to the report doesn't leave the cutaway" {
  tab = open_cutaway(window: (360, 740))
  swipe_up(tab, css("#chart"), 200.0, 120.0)
  expect tab.texts(css("h2")) == ["A life that left its marks"]
}

test "a swipe that scrolls the page does nothing else" {
  set_time_limit(120s)
  (scene, target, x, y) = each(
    ("Plan", css("#stage"), 150.0, 120.0),
    ("Plan", css("#chart"), 200.0, 120.0),
    ("Plan", "How many", 250.0, 11.0),
    ("Life", css("#stage"), 150.0, 120.0),
    ("Life", css("#chart"), 200.0, 120.0),
    ("Life", "Sealed at", 250.0, 11.0),
    ("Cutaway", css("#stage"), 150.0, 120.0),
    ("Cutaway", css("#chart"), 100.0, 120.0),
  )
  tab = open_plan(window: (360, 740))
  tab.set_frame_rate(4)
  tab.click(scene)
  if scene == "Life" { tab.type("Age", "10") }
  shown = tab.screen()
  swipe_up(tab, target, x, y)
  expect tab.screen() == shown and tab.stored(:local, "notebook") is none
}
