import test_tabs { BrowserTab, css }
import ../helpers { link, on_chart, on_shell, open_plan, pull }

with test_tabs

test "a reload brings back what Redo put on the screen" {
  tab = open_plan()
  tab.type("Widening", "41")
  tab.click("Undo")
  tab.click("Redo")
  tab.reload()
  expect tab.value("Widening") == "41"
}

// What the sliders read with the last wall selected, since a reload forgets which one was.
fn shown_plan(tab: BrowserTab) -> List<Text> {
  while tab.is_enabled("Next wall") { tab.click("Next wall") }
  tab.texts(css(".reading"))
}

// Changes a plan whose walls are in months -30, 56 and 142, of which the last is selected.
fn expect_saved(change: fn(BrowserTab)) {
  tab = open_plan()
  tab.type("How many", "3")
  before = shown_plan(tab)
  change(tab)
  after = shown_plan(tab)
  expect after != before
  tab.reload()
  expect shown_plan(tab) == after
}

test "a reload brings back what a key did to any slider" {
  set_time_limit(120s)
  slider = each(
    "Widening",
    "Tightness",
    "How many",
    "Innermost thickness",
    "Outermost thickness",
    "Sealed at",
    "Thickness",
  )
  expect_saved(tab => tab.press_in(slider, "left"))
}

test "a reload brings back what any button did" {
  set_time_limit(120s)
  button = each(
    "Add a wall behind this one",
    "Remove this wall",
    "Start over",
    "Show one that works",
    "Undo",
  )
  expect_saved(tab => tab.click(button))
}

test "a reload brings back what the keys for Undo and Redo did" {
  set_time_limit(120s)
  last_key = each("ctrl+z", "ctrl+shift+z")
  expect_saved(tab => {
    tab.click("Remove this wall")
    tab.press("ctrl+z")
    tab.press(last_key)
  })
}

test "a reload brings back a plan from a link" { expect_saved(tab => tab.visit(link(33))) }

test "a reload brings back a wall that was added or dragged on either canvas" {
  set_time_limit(120s)
  (canvas, start) = (each("#chart", "#stage"), each(120, 142))
  expect_saved(tab => {
    places = [start, 120].map(month => if canvas == "#chart" {
      on_chart(tab, month, 550)
    } else {
      on_shell(tab, month)
    })

    pull(tab, canvas, places[0], places[1])
    tab.pointer_up()
  })
}

test "a reload brings back a drag that another sea or scene cut short" {
  set_time_limit(120s)
  (away, back) = each(("Ancient sea", "Reef slope"), ("Hatch it", "Plan"))
  expect_saved(tab => {
    pull(tab, "#chart", on_chart(tab, 142, 550), on_chart(tab, 120, 550))
    tab.press_in(away, "enter")
    tab.pointer_up()
    tab.click(back)
  })
}
