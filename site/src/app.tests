import test_tabs { css, open_tab }

test "a shell is drawn in the middle of the canvas" with test_tabs {
  tab = open_tab("/")
  expect tab.color_at(css("#stage"), 450.0, 250.0).a == 255
  expect tab.color_at(css("#stage"), 10.0, 10.0).a == 0
}
