import codec
import test_tabs { open_tab }

with test_tabs

// A link to a friend's shell for the reef.
fn link(widening: Int) -> Text {
  coil = "\{\"widening\":{widening},\"tightness\":5}"
  walls = `[{"month":1,"thickness":5},{"month":2,"thickness":5}]`
  parcel = `{"sea":"reef","plan":{"coil":` + coil + `,"walls":` + walls + `}}`
  "/?shell={codec.base64_url(parcel)}"
}

test "Undo brings back the plan that a link replaced, even after a reload" {
  tab = open_tab("/")
  tab.type("Widening", "41")
  tab.visit(link(33))
  tab.reload()
  expect tab.value("Widening") == "33" and tab.is_enabled("Undo")
  tab.click("Undo")
  expect tab.value("Widening") == "41"
}

test "Undo takes back Show one that works, even after a look at another sea" {
  tab = open_tab("/")
  tab.type("Widening", "41")
  tab.click("Show one that works")
  tab.click("Ancient sea")
  tab.click("Reef slope")
  expect tab.value("Widening") == "30" and tab.is_enabled("Undo")
  tab.click("Undo")
  expect tab.value("Widening") == "41"
}
