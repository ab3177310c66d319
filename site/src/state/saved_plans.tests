import test_tabs { BrowserTab }
import ../helpers { level, link, open_plan, plan_text, saved_text }

with test_tabs

test "Undo brings back the plan that a link replaced, even after a reload" {
  tab = open_plan()
  tab.type("Widening", "41")
  tab.visit(link(33))
  tab.reload()
  expect tab.value("Widening") == "33" and tab.is_enabled("Undo")
  tab.click("Undo")
  expect tab.value("Widening") == "41"
}

test "Undo takes back Show one that works, even after a look at another sea" {
  tab = open_plan()
  tab.type("Widening", "41")
  tab.click("Show one that works")
  tab.click("Ancient sea")
  tab.click("Reef slope")
  expect tab.value("Widening") == "30" and tab.is_enabled("Undo")
  tab.click("Undo")
  expect tab.value("Widening") == "41"
}

// The Widening and Tightness of the plan that's on the screen.
fn coil(tab: BrowserTab) -> (Int, Int) { (level(tab, "Widening"), level(tab, "Tightness")) }

// The same for that plan, and then for each that Undo leads to.
fn undo_all(tab: BrowserTab) -> List<(Int, Int)> {
  var coils: List<(Int, Int)> = [coil(tab)]
  while tab.is_enabled("Undo") {
    tab.press("ctrl+z")
    coils.push(coil(tab))
  }

  coils
}

// Steps are quicker in this.
const small_window = (320, 300)

test "Undo past a reload keeps the plan that it leaves" {
  set_time_limit(120s)
  tab = open_plan(window: small_window)
  tab.type("Widening", "41")
  tab.click("Start over")
  tab.type("Widening", "33")
  for widening in ["41", "33"] {
    tab.reload()
    tab.click("Undo")
    expect tab.value("Widening") == widening
  }
}

test "small changes that were undone take no kept plan's place, and a reload forgets them" {
  set_time_limit(120s)
  tab = open_plan(window: small_window)
  tab.type("Widening", "41")
  tab.click("Start over")
  tab.type("Widening", "33")
  for button in ["Show one that works", "Undo"] { tab.click(button) }
  for tightness in reverse 51..=99 {
    tab.type("Tightness", "{tightness}")
    tab.press("ctrl+z")
  }

  tab.reload()
  expect undo_all(tab) == [(33, 100), (41, 100)]
}

test "looking through 50 kept plans costs only the one that was replaced longest ago" {
  set_time_limit(120s)
  tab = open_plan(window: small_window)
  for tightness in 1..=50 {
    tab.type("Tightness", "{tightness}")
    tab.press_in("Start over", "enter")
  }

  tab.type("Widening", "41")
  tab.reload()
  expect undo_all(tab).size == 51
  for _ in 0..2 { tab.click("Redo") }
  tab.reload()
  older = List.filled_by(49, index => (28, 50 - index)).filter(it => it != (28, 3))
  expect undo_all(tab) == [(28, 3), (41, 100)] + older
}

test "a kept plan that an edit puts out of Redo's reach is back for Undo after a reload" {
  set_time_limit(120s)
  tab = open_plan(window: small_window)
  tab.type("Widening", "41")
  tab.click("Start over")
  tab.type("Widening", "33")
  tab.reload()
  tab.click("Undo")
  tab.type("Tightness", "50")
  expect tab.is_disabled("Redo")
  tab.reload()
  expect undo_all(tab) == [(41, 50), (33, 100), (41, 100)]
}

test "a plan that was pushed out isn't kept again after a reload and a change that's undone" {
  set_time_limit(120s)
  tab = open_plan(window: small_window)
  for tightness in 1..=50 {
    tab.type("Tightness", "{tightness}")
    tab.press_in("Start over", "enter")
  }

  tab.type("Widening", "41")
  tab.reload()
  expect undo_all(tab).last() == (28, 1)
  tab.reload()
  tab.type("Widening", "33")
  for _ in 0..2 { tab.click("Undo") }
  tab.reload()
  expect undo_all(tab) == [(41, 100)] + List.filled_by(49, index => (28, 50 - index))
}

// All that can put another plan in place of a person's own, or make a tab forget its steps.
type Upset = example | start_over | link | link_in_new_tab | other_sea | reload | undo_and_reload

fn upset(tab: BrowserTab, how: Upset) {
  match how {
    :example => {
      tab.click("Show one that works")
      tab.press_in("Tightness", "left")
    }
    :start_over => tab.click("Start over")
    :link => tab.visit(link(33))
    :link_in_new_tab => {
      other = open_plan(address: link(34))
      other.press_in("Tightness", "left")
      other.close()
    }
    :other_sea => {
      tab.click("Ancient sea")
      tab.click("Reef slope")
    }
    :reload => tab.reload()
    :undo_and_reload => {
      tab.reload()
      tab.press("ctrl+z")
      tab.reload()
    }
  }
}

test "whatever has taken the place of a person's plan, Undo leads back to it" {
  set_time_limit(120s)
  tab = open_plan()
  tab.press_in("Widening", "end")
  upset(tab, each(:example, :start_over, :link))
  upset(tab, each(:link_in_new_tab, :other_sea, :reload, :undo_and_reload))
  while tab.value("Widening") != "45" and tab.is_enabled("Undo") { tab.press("ctrl+z") }
  expect tab.value("Widening") == "45"
}

test "the saved text stays as it is, since people's browsers hold it" {
  tab = open_plan(address: link(33))
  tab.visit(link(34))
  tab.click("Undo")
  kept = [33, 34].map(plan_text).join(",")
  entry = `{"sea":"reef","plan":` + plan_text(33) + `,"set_aside":[` + kept + `]`
  expect saved_text(tab) == `{"sea":"reef","entries":[` + entry + `,"is_revisited":true}]}`
  expect tab.stored_keys(:local) == ["notebook"]
}
