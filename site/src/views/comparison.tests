import test_tabs { BrowserTab, css, wait }
import ../helpers { open_cutaway, take_offer }

with test_tabs

fn comparison(tab: BrowserTab) -> List<Text> { tab.texts(css(".comparison :is(p, dd)")) }

fn see_cutaway_of(tab: BrowserTab, sea: Str) {
  for target in ["Plan", sea, "Cutaway"] { tab.click(target) }
}

fn set_slider(tab: BrowserTab, slider: Str, value: Int) {
  tab.click("Plan")
  tab.type(slider, "{value}")
}

test "an offer's life is set beside the last, and stays so after a look at another sea" {
  set_time_limit(120s)
  tab = open_cutaway()
  expect comparison(tab) == []
  take_offer(tab, 0)
  better: List<Text> = ["Better than the last plan", "3 → 3", "1 → 1", "48 → 0", "52 → 4"]
  expect comparison(tab) == better
  see_cutaway_of(tab, "Ancient sea")
  expect comparison(tab) == []
  see_cutaway_of(tab, "Reef slope")
  expect comparison(tab) == better
  take_offer(tab, 0)
  expect comparison(tab) == ["Better than the last plan", "3 → 0", "1 → 0", "0 → 0", "4 → 0"]
  tab.reload()
  tab.click("Cutaway")
  expect comparison(tab) == []
}

test "a plan that's changed by hand or by Undo is compared too" {
  set_time_limit(120s)
  tab = open_cutaway()
  set_slider(tab, "Tightness", 30)
  tab.click("Cutaway")
  expect comparison(tab)
    == ["Better than the last plan", "3 → 8 worse", "1 → 1", "48 → 7", "52 → 16"]
  for target in ["Plan", "Undo", "Cutaway"] { tab.click(target) }
  expect comparison(tab)
    == ["Worse than the last plan", "8 → 3", "1 → 1", "7 → 48 worse", "16 → 52 worse"]
}

test "two different plans can have the same total" {
  set_time_limit(120s)
  tab = open_cutaway(sea: "Twilight deep", sliders: [("Tightness", 40)])
  set_slider(tab, "Tightness", 50)
  tab.type("How many", "25")
  tab.click("Cutaway")
  expect comparison(tab)
    == ["The same total as the last plan", "0 → 0", "0 → 0", "145 → 145", "145 → 145"]
}

test "a life counts once its cutaway is seen, as when it plays to its end, and not before" {
  set_time_limit(120s)
  tab = open_cutaway()
  set_slider(tab, "Widening", 45)
  tab.click("Hatch it")
  set_slider(tab, "Widening", 30)
  tab.click("Hatch it")
  tab.type("Age", "143")
  tab.click("Play")
  wait(3s)
  expect comparison(tab) == ["Better than the last plan", "3 → 3", "1 → 1", "48 → 0", "52 → 4"]
}
