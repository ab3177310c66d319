import codec
import test_tabs { BrowserTab, css }
import ../helpers { level, on_chart, on_shell, open_plan, pull, saved_text }
import ../rules/vector { polar }

with test_tabs

fn plan_text(widening: Int) -> Text {
  coil = "\{\"widening\":{widening},\"tightness\":5}"
  walls = `[{"month":1,"thickness":5},{"month":2,"thickness":5}]`
  `{"coil":` + coil + `,"walls":` + walls + `}`
}

// A link to a friend's shell for the reef.
fn link(widening: Int) -> Text {
  parcel = `{"sea":"reef","plan":` + plan_text(widening) + `}`
  "/?shell={codec.base64_url(parcel)}"
}

test "Undo brings back the plan that a link replaced, even after a reload" {
  tab = open_plan()
  tab.type("Widening", "41")
  tab.visit(link(33))
  tab.reload()
  expect tab.value("Widening") == "33" and tab.is_enabled("Undo")
  tab.click("Undo")
  expect tab.value("Widening") == "41"
}

test "Undo takes back Show one that works, even after a look at another sea" {
  tab = open_plan()
  tab.type("Widening", "41")
  tab.click("Show one that works")
  tab.click("Ancient sea")
  tab.click("Reef slope")
  expect tab.value("Widening") == "30" and tab.is_enabled("Undo")
  tab.click("Undo")
  expect tab.value("Widening") == "41"
}

// The Widening and Tightness of the plan that's on the screen.
fn coil(tab: BrowserTab) -> (Int, Int) { (level(tab, "Widening"), level(tab, "Tightness")) }

// The same for that plan, and then for each that Undo leads to.
fn undo_all(tab: BrowserTab) -> List<(Int, Int)> {
  var coils: List<(Int, Int)> = [coil(tab)]
  while tab.is_enabled("Undo") {
    tab.press("ctrl+z")
    coils.push(coil(tab))
  }

  coils
}

// Steps are quicker in this.
const small_window = (320, 300)

test "Undo past a reload keeps the plan that it leaves" {
  set_time_limit(120s)
  tab = open_plan(window: small_window)
  tab.type("Widening", "41")
  tab.click("Start over")
  tab.type("Widening", "33")
  for widening in ["41", "33"] {
    tab.reload()
    tab.click("Undo")
    expect tab.value("Widening") == widening
  }
}

test "small changes that were undone take no kept plan's place, and a reload forgets them" {
  set_time_limit(120s)
  tab = open_plan(window: small_window)
  tab.type("Widening", "41")
  tab.click("Start over")
  tab.type("Widening", "33")
  for button in ["Show one that works", "Undo"] { tab.click(button) }
  for tightness in reverse 51..=99 {
    tab.type("Tightness", "{tightness}")
    tab.press("ctrl+z")
  }

  tab.reload()
  expect undo_all(tab) == [(33, 100), (41, 100)]
}

test "looking through 50 kept plans costs only the one that was replaced longest ago" {
  set_time_limit(120s)
  tab = open_plan(window: small_window)
  for tightness in 1..=50 {
    tab.type("Tightness", "{tightness}")
    tab.press_in("Start over", "enter")
  }

  tab.type("Widening", "41")
  tab.reload()
  expect undo_all(tab).size == 51
  for _ in 0..2 { tab.click("Redo") }
  tab.reload()
  older = List.filled_by(49, index => (28, 50 - index)).filter(it => it != (28, 3))
  expect undo_all(tab) == [(28, 3), (41, 100)] + older
}

test "a kept plan that an edit puts out of Redo's reach is back for Undo after a reload" {
  set_time_limit(120s)
  tab = open_plan(window: small_window)
  tab.type("Widening", "41")
  tab.click("Start over")
  tab.type("Widening", "33")
  tab.reload()
  tab.click("Undo")
  tab.type("Tightness", "50")
  expect tab.is_disabled("Redo")
  tab.reload()
  expect undo_all(tab) == [(41, 50), (33, 100), (41, 100)]
}

test "a plan that was pushed out isn't kept again after a reload and a change that's undone" {
  set_time_limit(120s)
  tab = open_plan(window: small_window)
  for tightness in 1..=50 {
    tab.type("Tightness", "{tightness}")
    tab.press_in("Start over", "enter")
  }

  tab.type("Widening", "41")
  tab.reload()
  expect undo_all(tab).last() == (28, 1)
  tab.reload()
  tab.type("Widening", "33")
  for _ in 0..2 { tab.click("Undo") }
  tab.reload()
  expect undo_all(tab) == [(41, 100)] + List.filled_by(49, index => (28, 50 - index))
}

// All that can put another plan in place of a person's own, or make a tab forget its steps.
type Upset = example | start_over | link | link_in_new_tab | other_sea | reload | undo_and_reload

fn upset(tab: BrowserTab, how: Upset) {
  match how {
    :example => {
      tab.click("Show one that works")
      tab.press_in("Tightness", "left")
    }
    :start_over => tab.click("Start over")
    :link => tab.visit(link(33))
    :link_in_new_tab => {
      other = open_plan(address: link(34))
      other.press_in("Tightness", "left")
      other.close()
    }
    :other_sea => {
      tab.click("Ancient sea")
      tab.click("Reef slope")
    }
    :reload => tab.reload()
    :undo_and_reload => {
      tab.reload()
      tab.press("ctrl+z")
      tab.reload()
    }
  }
}

test "whatever has taken the place of a person's plan, Undo leads back to it" {
  set_time_limit(120s)
  tab = open_plan()
  tab.press_in("Widening", "end")
  upset(tab, each(:example, :start_over, :link))
  upset(tab, each(:link_in_new_tab, :other_sea, :reload, :undo_and_reload))
  while tab.value("Widening") != "45" and tab.is_enabled("Undo") { tab.press("ctrl+z") }
  expect tab.value("Widening") == "45"
}

test "on either canvas, a click that slips a little does just what a steady one does" {
  set_time_limit(120s)
  tab = open_plan(window: (each(1280, 360), 800))
  (canvas, place) = each(("#chart", on_chart(tab, 119, 550)), ("#stage", on_shell(tab, 119)))
  for eighth in 0..8 {
    pull(tab, canvas, place, place + polar(3.5, F64(eighth) / 8.0))
    tab.pointer_up()
    expect tab.is_visible("Wall 14 of 16") and tab.is_disabled("Undo")
  }
}

test "a reload brings back what Redo put on the screen" {
  tab = open_plan()
  tab.type("Widening", "41")
  tab.click("Undo")
  tab.click("Redo")
  tab.reload()
  expect tab.value("Widening") == "41"
}

// What the sliders read with the last wall selected, since a reload forgets which one was.
fn shown_plan(tab: BrowserTab) -> List<Text> {
  while tab.is_enabled("Next wall") { tab.click("Next wall") }
  tab.texts(css(".reading"))
}

// Changes a plan whose walls are in months -30, 56 and 142, of which the last is selected.
fn expect_saved(change: fn(BrowserTab)) {
  tab = open_plan()
  tab.type("How many", "3")
  before = shown_plan(tab)
  change(tab)
  after = shown_plan(tab)
  expect after != before
  tab.reload()
  expect shown_plan(tab) == after
}

test "a reload brings back what a key did to any slider" {
  set_time_limit(120s)
  slider = each(
    "Widening",
    "Tightness",
    "How many",
    "Innermost thickness",
    "Outermost thickness",
    "Sealed at",
    "Thickness",
  )
  expect_saved(tab => tab.press_in(slider, "left"))
}

test "a reload brings back what any button did" {
  set_time_limit(120s)
  button = each(
    "Add a wall behind this one",
    "Remove this wall",
    "Start over",
    "Show one that works",
    "Undo",
  )
  expect_saved(tab => tab.click(button))
}

test "a reload brings back what the keys for Undo and Redo did" {
  set_time_limit(120s)
  last_key = each("ctrl+z", "ctrl+shift+z")
  expect_saved(tab => {
    tab.click("Remove this wall")
    tab.press("ctrl+z")
    tab.press(last_key)
  })
}

test "a reload brings back a plan from a link" { expect_saved(tab => tab.visit(link(33))) }

test "a reload brings back a wall that was added or dragged on either canvas" {
  set_time_limit(120s)
  (canvas, start) = (each("#chart", "#stage"), each(120, 142))
  expect_saved(tab => {
    places = [start, 120].map(month => if canvas == "#chart" {
      on_chart(tab, month, 550)
    } else {
      on_shell(tab, month)
    })

    pull(tab, canvas, places[0], places[1])
    tab.pointer_up()
  })
}

test "a reload brings back a drag that another sea or scene cut short" {
  set_time_limit(120s)
  (away, back) = each(("Ancient sea", "Reef slope"), ("Hatch it", "Plan"))
  expect_saved(tab => {
    pull(tab, "#chart", on_chart(tab, 142, 550), on_chart(tab, 120, 550))
    tab.press_in(away, "enter")
    tab.pointer_up()
    tab.click(back)
  })
}

test "the saved text stays as it is, since people's browsers hold it" {
  tab = open_plan(address: link(33))
  tab.visit(link(34))
  tab.click("Undo")
  kept = [33, 34].map(plan_text).join(",")
  entry = `{"sea":"reef","plan":` + plan_text(33) + `,"set_aside":[` + kept + `]`
  expect saved_text(tab) == `{"sea":"reef","entries":[` + entry + `,"is_revisited":true}]}`
  expect tab.stored_keys(:local) == ["notebook"]
}

const twilight_notice =
  "Twilight deep's plan couldn't be read, so that sea is back at its first draft."

test "a damaged plan costs no other sea its own, and the page says which was lost" {
  set_time_limit(120s)
  tab = open_plan()
  for (sea, widening) in [("Reef slope", "41"), ("Ancient sea", "33"), ("Twilight deep", "37")] {
    tab.click(sea)
    tab.type("Widening", widening)
  }

  tab.store(:local, "notebook", saved_text(tab).replace(`"widening":37`, `"widening":99`))
  tab.reload()
  expect widenings(tab) == ["41", "33", "32"] and tab.is_visible(twilight_notice)
  tab.type("Widening", "38")
  tab.reload()
  expect widenings(tab) == ["41", "33", "38"] and not tab.is_visible(twilight_notice)
}

// Visits each sea, and ends in Twilight deep.
fn widenings(tab: BrowserTab) -> List<Text> {
  Sea.all.map(sea => {
    tab.click(sea.title)
    tab.value("Widening")
  })
}

// Twilight deep's plan is damaged, and so is the second of its three kept plans.
fn damaged_notebook() -> Text {
  kept = [21, 99, 23].map(plan_text).join(",")
  entry = `{"sea":"twilight","plan":` + plan_text(99) + `,"set_aside":[` + kept + `]}`
  `{"sea":"twilight","entries":[` + entry + `]}`
}

test "Undo goes from a lost plan to the kept ones that can be read" {
  tab = open_plan(saved: damaged_notebook())
  expect tab.value("Widening") == "32" and tab.is_visible(twilight_notice)
  for widening in ["23", "21"] {
    tab.click("Undo")
    expect tab.value("Widening") == widening
  }

  expect tab.is_disabled("Undo")
}

test "a loss is told of even if a link is saved over it at once, and the damaged text is kept" {
  tab = open_plan(saved: damaged_notebook(), address: link(33))
  expect tab.value("Widening") == "33" and tab.is_visible(twilight_notice)
  expect tab.stored(:local, "notebook.replaced") == damaged_notebook()
}

test "a first visit tells of no loss, but damage to an open page's plans is told of" {
  tab = open_plan()
  expect not tab.has_text(css("body"), "couldn't be read")
  tab.store(:local, "notebook", damaged_notebook())
  expect tab.is_visible(twilight_notice)
}

test "if nothing can be read, every sea starts afresh, and the page says so" {
  tab = open_plan(saved: "junk")
  expect tab.is_visible("Your saved plans couldn't be read, so every sea starts afresh.")
  expect widenings(tab) == ["28", "25", "32"]
}
