import test_tabs { BrowserTab, css }
import ../helpers { link, open_plan, plan_text, saved_text }
import ../rules/sea { Sea }

with test_tabs

const twilight_notice =
  "Twilight deep's plan couldn't be read, so that sea is back at its first draft."

test "a damaged plan costs no other sea its own, and the page says which was lost" {
  set_time_limit(120s)
  tab = open_plan()
  for (sea, widening) in [("Reef slope", "41"), ("Ancient sea", "33"), ("Twilight deep", "37")] {
    tab.click(sea)
    tab.type("Widening", widening)
  }

  tab.store(:local, "notebook", saved_text(tab).replace(`"widening":37`, `"widening":99`))
  tab.reload()
  expect widenings(tab) == ["41", "33", "32"] and tab.is_visible(twilight_notice)
  tab.type("Widening", "38")
  tab.reload()
  expect widenings(tab) == ["41", "33", "38"] and not tab.is_visible(twilight_notice)
}

// Visits each sea, and ends in Twilight deep.
fn widenings(tab: BrowserTab) -> List<Text> {
  Sea.all.map(sea => {
    tab.click(sea.title)
    tab.value("Widening")
  })
}

// Twilight deep's plan is damaged, and so is the second of its three kept plans.
fn damaged_notebook() -> Text {
  kept = [21, 99, 23].map(plan_text).join(",")
  entry = `{"sea":"twilight","plan":` + plan_text(99) + `,"set_aside":[` + kept + `]}`
  `{"sea":"twilight","entries":[` + entry + `]}`
}

test "Undo goes from a lost plan to the kept ones that can be read" {
  tab = open_plan(saved: damaged_notebook())
  expect tab.value("Widening") == "32" and tab.is_visible(twilight_notice)
  for widening in ["23", "21"] {
    tab.click("Undo")
    expect tab.value("Widening") == widening
  }

  expect tab.is_disabled("Undo")
}

test "a loss is told of even if a link is saved over it at once, and the damaged text is kept" {
  tab = open_plan(saved: damaged_notebook(), address: link(33))
  expect tab.value("Widening") == "33" and tab.is_visible(twilight_notice)
  expect tab.stored(:local, "notebook.replaced") == damaged_notebook()
}

test "a first visit tells of no loss, but damage to an open page's plans is told of" {
  tab = open_plan()
  expect not tab.has_text(css("body"), "couldn't be read")
  tab.store(:local, "notebook", damaged_notebook())
  expect tab.is_visible(twilight_notice)
}

test "if nothing can be read, every sea starts afresh, and the page says so" {
  tab = open_plan(saved: "junk")
  expect tab.is_visible("Your saved plans couldn't be read, so every sea starts afresh.")
  expect widenings(tab) == ["28", "25", "32"]
}
