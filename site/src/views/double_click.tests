import test_tabs { BrowserTab, css, open_tab }
import ../helpers { figures, is_paused_at, shown_wall }

with test_tabs

fn open_window(width: Int, height: Int) -> BrowserTab {
  tab = open_tab("/")
  tab.set_frame_rate(1)
  tab.resize(width, height)
  tab
}

test "a double click on an age moves no wall, but one on Next wall counts twice" {
  set_time_limit(120s)
  tab = open_window(1366, 650)
  tab.click("Cutaway")
  tab.scroll_by(css(".panel"), 0.0, 100.0)
  tab.double_click("Sank at 7 yr")
  expect is_paused_at(tab, "7 yr") and shown_wall(tab) == "Wall 11 of 16, 7 yr 1 mo, safe to 550 m"
  expect figures(tab) == [3, 1, 48]
  tab.click("Plan")
  expect tab.is_disabled("Undo")
  tab.click("Life")
  tab.type("Age", "36")
  expect tab.is_visible("Wall 7 of 16")
  tab.double_click("Next wall")
  expect tab.is_visible("Wall 9 of 16")
}

test "a double click on an age thins no wall" {
  set_time_limit(120s)
  tab = open_window(1366, 768)
  tab.click("Show one that works")
  tab.type("Innermost thickness", "8")
  tab.click("Cutaway")
  tab.double_click(css(".ages button", text: "8 yr 3 mo to 12 yr"))
  expect is_paused_at(tab, "8 yr 3 mo")
  expect shown_wall(tab) == "Wall 23 of 30, 8 yr 4 mo, safe to 475 m"
  tab.reload()
  for _ in 0..6 { tab.click("Previous wall") }
  expect shown_wall(tab) == "Wall 23 of 30, 8 yr 4 mo, safe to 475 m"
}
