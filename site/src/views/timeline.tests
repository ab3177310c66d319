import test_tabs { open_tab }
import ../helpers { color, on_chart }

with test_tabs

test "each wall hangs to its safe depth, and a thin one is red until it's thickened" {
  tab = open_tab("/")
  expect color(tab, "#chart", on_chart(tab, 27, 550)) == "#fff8ea"
  expect color(tab, "#chart", on_chart(tab, 39, 350)) == "#ff5d6c"
  expect color(tab, "#chart", on_chart(tab, 39, 550)) == "#1d2730"
  for _ in 0..8 { tab.click("Previous wall") }
  tab.type("Thickness", "21")
  expect color(tab, "#chart", on_chart(tab, 39, 525)) == "#fff8ea"
}
