import test_tabs { BrowserTab, css, wait }
import ../helpers {
  Hand, ask, figures, gauges, gauges_at, is_paused_at, level, open_cutaway, open_life, open_plan,
  refusal, saved_text, shown_wall, shown_walls, thumb_at,
}
import ../rules/examples { first_draft }
import ../rules/plan { Wall }

with test_tabs

const changers: List<Text> = [
  "Add a wall behind this one",
  "Remove this wall",
  "Sealed at",
  "Thickness",
]

const steppers: List<Text> = ["Previous wall", "Next wall"]

// Presses on a slider's thumb and moves it through some values, and leaves the button held.
fn pull_thumb(tab: BrowserTab, slider: Str, values: [Int]) {
  Hand.mouse.hold(tab, slider, thumb_at(tab, slider, level(tab, slider)))
  for value in values {
    Hand.mouse.move_to(tab, slider, thumb_at(tab, slider, value))
    expect level(tab, slider) == value
  }
}

test "a wall that's thickened before it's sealed holds, and Play goes on from the same age" {
  set_time_limit(120s)
  tab = open_life(36)
  expect shown_wall(tab) == "Wall 7 of 16, 3 yr 3 mo, safe to 350 m"
  expect tab.is_visible("Too thin: its food goes down to 520 m.")
  before = gauges(tab)
  tab.type("Thickness", "22")
  expect tab.is_visible("Enough for food that goes down to 520 m.")
  expect is_paused_at(tab, "3 yr") and gauges(tab) == before
  expect before[1] == "220 m" and before[3] == "6 sealed, 0 cracked"
  tab.click("Play")
  wait(3s)
  expect 37 <= level(tab, "Age") <= 42
  expect gauges_at(tab, 80)[3] == "10 sealed, 0 cracked"
  expect figures(tab) == [2, 0, 55]
}

test "a wall that's dragged sooner is sealed sooner, and the whole drag is one step for Undo" {
  set_time_limit(120s)
  tab = open_life(74)
  expect shown_wall(tab) == "Wall 11 of 16, 7 yr 1 mo, safe to 550 m"
  pull_thumb(tab, "Sealed at", [84, 83])
  tab.pointer_up()
  expect is_paused_at(tab, "6 yr 2 mo")
  for (month, chambers) in [(82, "10 sealed, 1 cracked"), (83, "11 sealed, 1 cracked")] {
    expect gauges_at(tab, month)[3] == chambers
  }

  expect figures(tab) == [3, 1, 44]
  expect tab.is_visible("Sank at 7 yr 11 mo") and not tab.is_visible("Sank at 7 yr")
  tab.click("Plan")
  expect shown_wall(tab) == "Wall 11 of 16, 6 yr 11 mo, safe to 550 m"
  tab.click("Undo")
  expect tab.value("Sealed at") == "85" and tab.is_disabled("Undo")
}

test "a life with an added wall is set beside the last, and has offers of its own" {
  set_time_limit(120s)
  tab = open_cutaway()
  old_offers = ask(tab)
  tab.click("Sank at 7 yr")
  tab.type("Age", "74")
  tab.click("Add a wall behind this one")
  expect shown_wall(tab) == "Wall 11 of 17, 6 yr 7 mo, safe to 550 m"
  expect is_paused_at(tab, "6 yr 2 mo") and gauges(tab)[3] == "10 sealed, 0 cracked"
  tab.click("Skip to the cutaway")
  expect tab.texts(css(".comparison dd")) == ["3 → 2", "1 → 1", "48 → 41", "52 → 44"]
  expect old_offers.size == 3 and tab.count(css(".offer")) == 0
  tab.click("Try it: {ask(tab)[0]}")
  expect tab.texts(css(".comparison dd"))[3].starts_with("44 → ")
}

test "a wall can be removed before it's sealed" {
  set_time_limit(120s)
  tab = open_life(120)
  expect shown_wall(tab) == "Wall 15 of 16, 10 yr 11 mo, safe to 550 m"
  tab.click("Remove this wall")
  expect shown_wall(tab) == "Wall 15 of 15, 11 yr 10 mo, safe to 550 m"
  expect is_paused_at(tab, "10 yr") and gauges(tab)[3] == "14 sealed, 1 cracked"
  expect figures(tab) == [15, 15, 48]
}

test "a change is saved to its own sea's plan, and touches only the chosen wall" {
  set_time_limit(120s)
  tab = open_life(42, sea: "Ancient sea")
  expect tab.is_visible("Wall 11 of 24")
  tab.click("Next wall")
  tab.type("Thickness", "20")
  tab.reload()
  var walls = copy first_draft(:ancient).walls
  walls[11] = Wall { month: 52, thickness: 20 }
  expect shown_walls(tab) == walls and walls.count(wall => wall.safe_depth() == 800) == 23
  tab.click("Hatch it")
  expect figures(tab) == [6, 1, 79]
}

test "the controls are disabled while it plays, and pausing and looking change nothing" {
  set_time_limit(120s)
  tab = open_life(36)
  for _ in 0..2 { tab.click("Next wall") }
  expect tab.is_visible("Wall 9 of 16") and (changers + steppers).all(it => tab.is_enabled(it))
  tab.click("Play")
  expect (changers + steppers).all(it => tab.is_disabled(it))
  expect tab.is_visible("Pause to change a wall.")
  tab.click("Pause")
  expect tab.is_visible("Wall 7 of 16") and (changers + steppers).all(it => tab.is_enabled(it))
  tab.click("Next wall")
  tab.type("Age", "100")
  expect tab.is_visible("Wall 13 of 16")
  expect figures(tab) == [3, 1, 48]
  tab.click("Plan")
  expect tab.is_disabled("Undo") and tab.is_visible("Wall 15 of 16")
  expect tab.stored(:local, "notebook") is none
}

test "a sealed wall can be looked at, but only changed from an age before it was sealed" {
  set_time_limit(120s)
  sealed_note = "It's sealed. To change it, go back in time or to Plan."
  tab = open_life(39)
  tab.click("Previous wall")
  expect shown_wall(tab) == "Wall 7 of 16, 3 yr 3 mo, safe to 350 m" and tab.is_visible(sealed_note)
  expect changers.all(it => tab.is_disabled(it)) and steppers.all(it => tab.is_enabled(it))
  tab.type("Age", "144")
  expect tab.is_visible("Wall 16 of 16") and changers.all(it => tab.is_disabled(it))
  tab.type("Age", "38")
  expect tab.is_visible("Wall 7 of 16") and not tab.is_visible(sealed_note)
  expect changers.filter(it => tab.is_disabled(it)) == ["Add a wall behind this one"]
}

test "no wall is moved or added into a month that's been lived" {
  set_time_limit(120s)
  tab = open_life(82)
  before = gauges(tab)
  tab.press_in("Sealed at", "home")
  expect tab.value("Sealed at") == "83" and gauges(tab) == before
  tab.press_in("Sealed at", "end")
  tab.type("Sealed at", "85")
  tab.click("Add a wall behind this one")
  expect shown_wall(tab) == "Wall 11 of 17, 6 yr 11 mo, safe to 550 m" and gauges(tab) == before
}

test "once the last wall is removed, the controls show the one before it" {
  set_time_limit(120s)
  tab = open_life(120)
  tab.click("Next wall")
  tab.click("Remove this wall")
  expect tab.is_visible("Wall 15 of 15") and tab.is_enabled("Remove this wall")
  tab.click("Remove this wall")
  expect tab.is_visible("Wall 14 of 14") and tab.is_disabled("Remove this wall")
  for target in ["Plan", "Undo"] { tab.click(target) }
  expect tab.value("How many") == "15"
}

test "a wall that's added after the last was removed is the one that's shown and thickened" {
  set_time_limit(120s)
  tab = open_life(120)
  for button in ["Next wall", "Remove this wall", "Add a wall behind this one"] {
    tab.click(button)
  }

  expect shown_wall(tab) == "Wall 15 of 16, 10 yr 5 mo, safe to 550 m"
  tab.type("Thickness", "40")
  expect shown_wall(tab) == "Wall 15 of 16, 10 yr 5 mo, safe to 1000 m"
  tab.click("Next wall")
  expect shown_wall(tab) == "Wall 16 of 16, 10 yr 11 mo, safe to 550 m"
  expect figures(tab) == [4, 15, 48]
}

type Button = previous | next | add | remove

// Presses a button if it's enabled, and does the same to a list of months and a position in it.
fn press_both(tab: BrowserTab, button: Button, edit months: List<Int>, edit index: Int) {
  label = (steppers + changers)[Int(button)]
  if tab.is_disabled(label) { return }
  tab.click(label)
  match button {
    :previous => index -= 1
    :next => index += 1
    :add => months.insert(index, (months[index - 1] + months[index]).floor_div(2))
    :remove => {
      _ = months.remove(index)
      index = min(index, months.size - 1)
    }
  }
}

test "whichever buttons come first, a change goes to the wall that was chosen or added" {
  set_time_limit(120s)
  (first, second) = (each(Button.all), each(Button.all))
  tab = open_plan(window: (320, 300))
  tab.type("How many", "4")
  tab.click("Hatch it")
  tab.type("Age", "-20")
  for _ in 0..2 { tab.click("Next wall") }
  var months: List<Int> = [-30, 27, 85, 142], index = 3
  for button in [first, second, Button.add] {
    press_both(tab, button, edit months, edit index)
    expect tab.is_visible("Wall {index + 1} of {months.size}")
    expect tab.value("Sealed at") == "{months[index]}"
  }

  tab.type("Thickness", "40")
  tab.click("Plan")
  expect tab.is_visible("Wall {index + 1} of {months.size}")
  expect shown_walls(tab)
    == months.map(month => Wall { month, thickness: if month == months[index] { 40 } else { 22 } })
}

fn set_in_other_tab(slider: Str, value: Int) { open_plan(sliders: [(slider, value)]).close() }

test "every kind of change is refused after another tab's, and the sliders go back" {
  set_time_limit(120s)
  tab = open_life(36)
  set_in_other_tab("Widening", 41)
  saved = tab.stored(:local, "notebook")
  for control in changers {
    tab.press_in(control, if control.contains("wall") { "enter" } else { "right" })
    expect shown_wall(tab) == "Wall 7 of 16, 3 yr 3 mo, safe to 350 m"
    expect tab.value("Sealed at") == "39" and tab.value("Thickness") == "14"
    expect tab.is_visible(refusal)
    tab.click("Dismiss")
  }

  expect figures(tab) == [3, 1, 48] and tab.stored(:local, "notebook") == saved
  tab.reload()
  expect tab.value("Widening") == "41" and shown_walls(tab)[6].safe_depth() == 350
}

test "the page says why only once, however often a change is refused" {
  set_time_limit(120s)
  tab = open_life(36)
  set_in_other_tab("Widening", 41)
  for _ in 0..3 { tab.press_in("Thickness", "right") }
  expect tab.screen().split_text(refusal).list().size == 2
  tab.click("Go to Plan")
  expect tab.value("Widening") == "41" and not tab.is_visible(refusal)
}

test "a drag is refused if another tab changes the plan before it's let go, heard or not" {
  set_time_limit(120s)
  tab = open_life(36)
  tab.type("Sealed at", "40")
  theirs = saved_text(tab).replace(`"widening":28`, `"widening":41`)
  pull_thumb(tab, "Thickness", [18, 22])
  tab.store(:local, "notebook", theirs, is_heard: each(true, false))
  tab.pointer_up()
  expect tab.is_visible(refusal) and tab.value("Thickness") == "14"
  expect tab.stored(:local, "notebook") == theirs
}

test "the controls show the life's own walls, whatever another tab has done to the plan" {
  set_time_limit(120s)
  tab = open_life(120)
  set_in_other_tab("How many", 2)
  tab.click("Next wall")
  expect shown_wall(tab) == "Wall 16 of 16, 11 yr 10 mo, safe to 550 m"
  expect not tab.is_visible(refusal)
}

test "another tab's work in another sea neither stops a change nor is lost to it" {
  set_time_limit(120s)
  tab = open_life(36)
  other = open_cutaway(sea: "Ancient sea", sliders: [("Widening", 41)])
  other.close()
  tab.type("Thickness", "22")
  expect figures(tab) == [2, 0, 55]
  tab.reload()
  expect tab.value("Widening") == "41"
  tab.click("Reef slope")
  expect figures(tab) == [2, 0, 55]
}

test "a drag that Play, another age or another scene cuts short is made to its own wall" {
  set_time_limit(120s)
  tab = open_life(36)
  pull_thumb(tab, "Thickness", [18, 22])
  (target, key) = each(("Play", "enter"), ("Age", "end"), ("Skip to the cutaway", "enter"))
  tab.press_in(target, key)
  tab.pointer_up()
  expect figures(tab) == [2, 0, 55]
  for button in ["Plan", "Undo"] { tab.click(button) }
  expect shown_wall(tab) == "Wall 7 of 16, 3 yr 3 mo, safe to 350 m" and tab.is_disabled("Undo")
}

test "a drag that ends where it began, or a touch that the browser claims, changes nothing" {
  set_time_limit(120s)
  tab = open_life(36)
  pull_thumb(tab, "Thickness", [30, 14])
  tab.pointer_up()
  tab.finger_down("Thickness", 200.0, 11.0)
  tab.finger_move("Thickness", 250.0, 11.0)
  expect tab.value("Thickness") != "14"
  tab.cancel_touch()
  expect tab.value("Thickness") == "14"
  expect figures(tab) == [3, 1, 48] and tab.stored(:local, "notebook") is none
}

test "after several changes, the life is the one that hatching gives, and each is a step for Undo" {
  set_time_limit(120s)
  tab = open_life(36)
  tab.set_storage_full(each(false, true))
  tab.type("Thickness", "22")
  tab.type("Age", "74")
  tab.click("Add a wall behind this one")
  tab.type("Sealed at", "76")
  for button in ["Next wall", "Next wall", "Remove this wall", "Cutaway"] { tab.click(button) }
  finished = tab.screen()
  for scene in ["Plan", "Hatch it", "Cutaway"] { tab.click(scene) }
  expect tab.screen() == finished and not tab.is_visible(refusal)
  tab.click("Plan")
  for _ in 0..3 { tab.click("Undo") }
  expect figures(tab) == [2, 0, 55]
}
