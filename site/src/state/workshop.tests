import codec
import test_tabs { BrowserTab, css, open_blank_tab, open_tab }
import ../helpers { on_chart, on_shell, pull }
import ../rules/vector { polar }

with test_tabs

fn plan_text(widening: Int) -> Text {
  coil = "\{\"widening\":{widening},\"tightness\":5}"
  walls = `[{"month":1,"thickness":5},{"month":2,"thickness":5}]`
  `{"coil":` + coil + `,"walls":` + walls + `}`
}

// A link to a friend's shell for the reef.
fn link(widening: Int) -> Text {
  parcel = `{"sea":"reef","plan":` + plan_text(widening) + `}`
  "/?shell={codec.base64_url(parcel)}"
}

test "Undo brings back the plan that a link replaced, even after a reload" {
  tab = open_tab("/")
  tab.type("Widening", "41")
  tab.visit(link(33))
  tab.reload()
  expect tab.value("Widening") == "33" and tab.is_enabled("Undo")
  tab.click("Undo")
  expect tab.value("Widening") == "41"
}

test "Undo takes back Show one that works, even after a look at another sea" {
  tab = open_tab("/")
  tab.type("Widening", "41")
  tab.click("Show one that works")
  tab.click("Ancient sea")
  tab.click("Reef slope")
  expect tab.value("Widening") == "30" and tab.is_enabled("Undo")
  tab.click("Undo")
  expect tab.value("Widening") == "41"
}

// All that can put another plan in place of a person's own, or make a tab forget its steps.
type Upset = example | start_over | link | link_in_new_tab | other_sea | reload | undo_and_reload

fn upset(tab: BrowserTab, how: Upset) {
  match how {
    :example => {
      tab.click("Show one that works")
      tab.press_in("Tightness", "left")
    }
    :start_over => tab.click("Start over")
    :link => tab.visit(link(33))
    :link_in_new_tab => {
      other = open_tab(link(34))
      other.press_in("Tightness", "left")
      other.close()
    }
    :other_sea => {
      tab.click("Ancient sea")
      tab.click("Reef slope")
    }
    :reload => tab.reload()
    :undo_and_reload => {
      tab.reload()
      tab.press("ctrl+z")
      tab.reload()
    }
  }
}

test "whatever has taken the place of a person's plan, Undo leads back to it" {
  set_time_limit(120s)
  tab = open_tab("/")
  tab.set_frame_rate(1)
  tab.press_in("Widening", "end")
  upset(tab, each(:example, :start_over, :link))
  upset(tab, each(:link_in_new_tab, :other_sea, :reload, :undo_and_reload))
  while tab.value("Widening") != "45" and tab.is_enabled("Undo") { tab.press("ctrl+z") }
  expect tab.value("Widening") == "45"
}

test "on either canvas, a click that slips a little does just what a steady one does" {
  set_time_limit(120s)
  tab = open_tab("/")
  tab.set_frame_rate(1)
  tab.resize(each(1280, 360), 800)
  (canvas, place) = each(("#chart", on_chart(tab, 119, 550)), ("#stage", on_shell(tab, 119)))
  for eighth in 0..8 {
    pull(tab, canvas, place, place + polar(3.5, F64(eighth) / 8.0))
    tab.pointer_up()
    expect tab.is_visible("Wall 14 of 16") and tab.is_disabled("Undo")
  }
}

fn saved_text(tab: BrowserTab) -> Text {
  tab.stored(:local, "notebook") else panic("nothing is saved")
}

const twilight_notice =
  "Twilight deep's plan couldn't be read, so that sea is back at its first draft."

test "a damaged plan costs no other sea its own, and the page says which was lost" {
  set_time_limit(120s)
  tab = open_tab("/")
  tab.set_frame_rate(1)
  for (sea, widening) in [("Reef slope", "41"), ("Ancient sea", "33"), ("Twilight deep", "37")] {
    tab.click(sea)
    tab.type("Widening", widening)
  }

  tab.store(:local, "notebook", saved_text(tab).replace(`"widening":37`, `"widening":99`))
  tab.reload()
  expect widenings(tab) == ["41", "33", "32"] and tab.is_visible(twilight_notice)
  tab.type("Widening", "38")
  tab.reload()
  expect widenings(tab) == ["41", "33", "38"] and not tab.is_visible(twilight_notice)
}

// Visits each sea, and ends in Twilight deep.
fn widenings(tab: BrowserTab) -> List<Text> {
  Sea.all.map(sea => {
    tab.click(sea.title)
    tab.value("Widening")
  })
}

// Twilight deep's plan is damaged, and so is the second of its three earlier plans.
fn damaged_notebook() -> Text {
  earlier = [21, 99, 23].map(plan_text).join(",")
  entry = `{"sea":"twilight","plan":` + plan_text(99) + `,"set_aside":[` + earlier + `]}`
  `{"sea":"twilight","entries":[` + entry + `]}`
}

fn open_with(saved: Str, address: Str = "/") -> BrowserTab {
  tab = open_blank_tab()
  tab.set_frame_rate(1)
  tab.store(:local, "notebook", saved)
  tab.visit(address)
  tab
}

test "Undo goes from a lost plan to the earlier ones that can be read" {
  tab = open_with(damaged_notebook())
  expect tab.value("Widening") == "32" and tab.is_visible(twilight_notice)
  for widening in ["23", "21"] {
    tab.click("Undo")
    expect tab.value("Widening") == widening
  }

  expect tab.is_disabled("Undo")
}

test "a loss is told of even if a link is saved over it at once, and the damaged text is kept" {
  tab = open_with(damaged_notebook(), address: link(33))
  expect tab.value("Widening") == "33" and tab.is_visible(twilight_notice)
  expect tab.stored(:local, "notebook.replaced") == damaged_notebook()
}

test "a first visit tells of no loss, but damage to an open page's plans is told of" {
  tab = open_tab("/")
  expect not tab.has_text(css("body"), "couldn't be read")
  tab.store(:local, "notebook", damaged_notebook())
  expect tab.is_visible(twilight_notice)
}

test "if nothing can be read, every sea starts afresh, and the page says so" {
  tab = open_with("junk")
  expect tab.is_visible("Your saved plans couldn't be read, so every sea starts afresh.")
  expect widenings(tab) == ["28", "25", "32"]
}
