import test_tabs { BrowserTab, css, wait }
import ../helpers {
  Hand, ask, figures, is_paused_at, open_cutaway, open_plan, saved_text, shown_wall,
}
import ../rules/vector { Vector }

with test_tabs

test "a double click on an age moves no wall, but one on Next wall counts twice" {
  set_time_limit(120s)
  tab = open_cutaway(window: (1366, 650))
  tab.scroll_by(css(".panel"), 0.0, 100.0)
  tab.double_click("Sank at 7 yr")
  expect is_paused_at(tab, "7 yr") and shown_wall(tab) == "Wall 11 of 16, 7 yr 1 mo, safe to 550 m"
  expect figures(tab) == [3, 1, 48]
  tab.click("Plan")
  expect tab.is_disabled("Undo")
  tab.click("Life")
  tab.type("Age", "36")
  expect tab.is_visible("Wall 7 of 16")
  tab.double_click("Next wall")
  expect tab.is_visible("Wall 9 of 16")
}

test "a double click on an age thins no wall" {
  set_time_limit(120s)
  tab = open_plan(window: (1366, 768))
  tab.click("Show one that works")
  tab.type("Innermost thickness", "8")
  tab.click("Cutaway")
  tab.double_click(css(".ages button", text: "8 yr 3 mo to 12 yr"))
  expect is_paused_at(tab, "8 yr 3 mo")
  expect shown_wall(tab) == "Wall 23 of 30, 8 yr 4 mo, safe to 475 m"
  tab.reload()
  for _ in 0..6 { tab.click("Previous wall") }
  expect shown_wall(tab) == "Wall 23 of 30, 8 yr 4 mo, safe to 475 m"
}

// Clicks or taps once or twice, at a share of the way across and down a target. The second press
// slips a little if it's a finger's.
fn press(tab: BrowserTab, hand: Hand, target: Str, share: Vector, is_double: Bool) {
  box = tab.bounding_box(target)
  place = Vector { x: box.width * share.x, y: box.height * share.y }
  if hand == :mouse and is_double {
    hand.move_to(tab, target, place)
    return tab.double_click(target)
  }

  hand.hold(tab, target, place)
  held = tab.bounding_box(target)
  hand.let_go(tab)
  if is_double {
    wait(150ms)
    page = tab.bounding_box(css("body"))
    hand.hold(tab, css("body"), place + Vector { x: held.x + 5.0 - page.x, y: held.y - page.y })
    hand.let_go(tab)
  }
}

// Takes some steps and presses a target once, and then starts afresh and presses it twice.
fn expect_as_one(tab: BrowserTab, hand: Hand, target: Str, steps: fn()) {
  outcomes = [false, true].map(is_double => {
    tab.store(:local, "notebook", none)
    tab.reload()
    steps()
    wait(600ms)
    press(tab, hand, target, Vector { x: 0.4, y: 0.5 }, is_double)
    (tab.screen(), tab.stored(:local, "notebook"))
  })

  expect outcomes[1] == outcomes[0]
}

test "a double click or tap on an age does what one does, wherever the report is scrolled to" {
  set_time_limit(120s)
  (hand, width, height) =
    each((Hand.mouse, 1366, 650), (Hand.finger, 1366, 650), (Hand.finger, 390, 760))
  (age, scroll) = each(("3 mo", 40.0), ("7 yr", 100.0), ("7 yr", 140.0))
  tab = open_plan(window: (width, height))
  expect_as_one(tab, hand, "Sank at {age}", () => {
    tab.click("Cutaway")
    tab.scroll_by(css(".panel"), 0.0, scroll)
  })
}

test "a double click or tap on anything else that changes the scene does what one does" {
  set_time_limit(120s)
  hand = each(Hand.mouse, Hand.finger)
  (scene, target) = each(
    ("Life", "Skip to the cutaway"),
    ("Plan", "Cutaway"),
    ("Cutaway", css("#chart")),
    ("Cutaway", css(".offer:first-of-type button")),
  )
  tab = open_plan(window: (390, 760))
  expect_as_one(tab, hand, target, () => {
    tab.click(scene)
    if scene == "Cutaway" { _ = ask(tab) }
    tab.hover(target)
  })
}

test "a double click or tap on a notice's button does nothing to what was under the notice" {
  set_time_limit(120s)
  hand = each(Hand.mouse, Hand.finger)
  tab = open_plan(window: (390, 760))
  expect_as_one(tab, hand, each("Go to Plan", "Dismiss"), () => {
    tab.type("Widening", "29")
    tab.click("Hatch it")
    tab.type("Age", "36")
    tab.store(:local, "notebook", saved_text(tab).replace(`"widening":29`, `"widening":41`))
    tab.type("Thickness", "22")
    tab.scroll_by(css("#stage"), 0.0, -2000.0)
  })
}

test "quick taps of a button that stays put each count, and so does a later press on a new control" {
  set_time_limit(120s)
  hand = each(Hand.mouse, Hand.finger)
  tab = open_cutaway(window: (1366, 650))
  tab.scroll_by(css(".panel"), 0.0, 100.0)
  age = tab.bounding_box("Sank at 7 yr")
  middle = Vector { x: 0.5, y: 0.5 }
  press(tab, hand, "Sank at 7 yr", middle, false)
  wait(1s)
  slider = tab.bounding_box("Sealed at")
  across = (age.x + age.width / 2.0 - slider.x) / slider.width
  press(tab, hand, "Sealed at", Vector { x: across, y: 0.5 }, false)
  expect tab.value("Sealed at") == "90"
  press(tab, hand, "Next wall", middle, true)
  expect tab.is_visible("Wall 13 of 16")
}
