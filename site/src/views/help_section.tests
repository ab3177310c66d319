import test_tabs { BrowserTab, css, wait }
import ../helpers { ask, open_cutaway }

with test_tabs

const trying = "Trying changes, one whole life at a time…"

fn offer_figures(tab: BrowserTab) -> List<Text> {
  tab.texts(css(".offer dd")).chunks(4).map(row => row.join(", "))
}

test "the reef's first draft has three offers, and asking leaves the plan alone" {
  set_time_limit(120s)
  tab = open_cutaway()
  wait(1s)
  expect tab.count(css(".offer")) == 0 and not tab.is_visible(trying)
  expect ask(tab) == ["Widening: 3.0× each turn", "Tightness: 30%", "One more wall at 6 yr 7 mo"]
  expect tab.texts(css(".offer dt"))[..4]
    == ["Months sunk", "Chambers cracked", "Months tipped", "Total"]
  expect offer_figures(tab) == [
    "3 → 3, 1 → 1, 48 → 0, 52 → 4",
    "3 → 8 worse, 1 → 1, 48 → 7, 52 → 16",
    "3 → 2, 1 → 1, 48 → 41, 52 → 44",
  ]
  expect tab.count(css(".offer .warning")) == 0 and tab.is_focused(css(".help"))
  tab.click("Plan")
  expect tab.is_disabled("Undo") and tab.value("Widening") == "28"
  expect tab.stored(:local, "notebook") is none
}

test "an offer of How many warns of what it does to the walls" {
  set_time_limit(120s)
  tab = open_cutaway(sea: "Twilight deep")
  expect ask(tab) == ["Widening: 3.7× each turn", "Tightness: 40%", "How many: 25 walls"]
  expect tab.texts(css(".offer:last-child .warning"))
    == ["This respaces and regrades all your walls."]
}

test "if nothing helps, the page says so" {
  set_time_limit(120s)
  tab = open_cutaway(sea: "Twilight deep", sliders: [
    ("Widening", 20), ("Tightness", 0), ("How many", 28),
  ])
  expect ask(tab) == []
  expect tab.texts(css(".help p")) == [
    "Nothing that was tried lowers this life's total. Go to Plan, and press “Show one that works”.",
  ]
}

test "the page answers while it's trying, and the offers wait for a return to their life" {
  set_time_limit(120s)
  tab = open_cutaway()
  tab.click("What would help?")
  expect tab.is_visible(trying)
  tab.click("Sank at 7 yr")
  expect tab.texts(css(".age")) == ["7 yr"]
  wait(100ms)
  tab.click("Cutaway")
  expect tab.count(css(".offer")) == 3 and not tab.is_visible(trying)
}

test "offers never show beside another life, whether they came before it or after" {
  set_time_limit(120s)
  tab = open_cutaway()
  tab.click("What would help?")
  if each(true, false) { wait(100ms) }
  tab.click("Plan")
  if each(true, false) { tab.type("Widening", "30") } else { tab.click("Ancient sea") }
  tab.click("Cutaway")
  expect not tab.is_visible(trying)
  wait(100ms)
  expect tab.count(css(".offer")) == 0 and tab.is_visible("What would help?")
}

test "a second life's search takes over from one that hasn't ended" {
  set_time_limit(120s)
  tab = open_cutaway()
  tab.click("What would help?")
  for target in ["Plan", "Ancient sea", "Cutaway"] { tab.click(target) }
  expect ask(tab)
    == ["Widening: 2.2× each turn", "Thickness: nothing to spare", "How many: 16 walls"]
}
