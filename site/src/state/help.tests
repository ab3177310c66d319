import test_tabs { css }
import ../helpers { ask, open_cutaway, open_plan, refusal, saved_text, shown_walls, take_offer }
import ../rules/examples { first_draft }

with test_tabs

test "each offer that's taken shows its cutaway, and is one step for Undo" {
  set_time_limit(120s)
  tab = open_cutaway()
  take_offer(tab, 0)
  expect tab.texts(css("h3")) == ["Sank for 3 months", "Cracked 1 chamber"]
  expect tab.is_focused(css("#verdict"))
  expect ask(tab)
    == ["How many: 19 walls", "Thickness: 50 m to spare", "One more wall at 2 yr 9 mo"]
  tab.click("Try it: How many: 19 walls")
  expect tab.is_visible("Upright at every age") and not tab.is_visible("What would help?")
  tab.click("Plan")
  expect tab.value("How many") == "19"
  tab.click("Undo")
  expect shown_walls(tab) == first_draft(:reef).walls and tab.value("Widening") == "30"
}

test "an offer that's taken is saved" {
  set_time_limit(120s)
  tab = open_cutaway(sea: "Ancient sea")
  take_offer(tab, 1)
  expect tab.texts(css("h3")) == ["Sank for 2 months", "Tipped from its food for 7 months"]
  tab.reload()
  walls = shown_walls(tab)
  expect [0, 22, 23].map(index => walls[index].safe_depth()) == [800, 150, 125]
}

test "Undo brings back the plan that an offer replaced, even after a reload" {
  set_time_limit(120s)
  tab = open_cutaway(sliders: [("Widening", 30)])
  take_offer(tab, 0)
  tab.reload()
  expect tab.value("How many") == "19"
  tab.click("Undo")
  expect tab.value("How many") == "16" and tab.value("Widening") == "30"
}

test "an offer is refused if another tab has changed the plan, before the asking or after" {
  set_time_limit(120s)
  tab = open_cutaway()
  asks_first = each(true, false)
  if asks_first { _ = ask(tab) }
  other = open_plan()
  other.type("Widening", "41")
  other.press("enter")
  other.close()
  if not asks_first { _ = ask(tab) }
  saved = tab.stored(:local, "notebook")
  tab.click("Try it: Widening: 3.0× each turn")
  expect tab.is_visible(refusal) and tab.is_visible("Tipped from its food for 48 months")
  expect tab.stored(:local, "notebook") == saved
  tab.reload()
  expect tab.value("Widening") == "41"
}

test "an offer is refused even if this tab hasn't heard of the other's change" {
  set_time_limit(120s)
  tab = open_cutaway(sliders: [("Widening", 29)])
  theirs = saved_text(tab).replace(`"widening":29`, `"widening":41`)
  tab.store(:local, "notebook", theirs, is_heard: false)
  take_offer(tab, 0)
  expect tab.is_visible(refusal)
  tab.click("Plan")
  expect tab.value("Widening") == "41"
}

test "another tab's work in another sea neither stops an offer nor is lost to it" {
  set_time_limit(120s)
  tab = open_cutaway()
  other = open_cutaway(sea: "Ancient sea", sliders: [("Widening", 41)])
  other.close()
  take_offer(tab, 0)
  tab.reload()
  for (sea, widening) in [("Reef slope", "30"), ("Ancient sea", "41")] {
    tab.click(sea)
    expect tab.value("Widening") == widening
  }
}

test "an offer can be taken when the browser has no room to save" {
  set_time_limit(120s)
  tab = open_plan()
  tab.set_storage_full(true)
  tab.type("Widening", "30")
  tab.click("Cutaway")
  take_offer(tab, 0)
  expect tab.is_visible("Upright at every age")
}
