import test_tabs { css, open_tab }

with test_tabs

test "a shell is drawn in the middle of the canvas" {
  tab = open_tab("/")
  expect tab.color_at(css("#stage"), 400.0, 380.0).r > 150
}

test "the water is darker in a deeper sea" {
  tab = open_tab("/")
  expect tab.color_at(css("#stage"), 20.0, 80.0).g > 70
  tab.click("Twilight deep")
  expect tab.color_at(css("#stage"), 20.0, 80.0).g < 30
}

test "every scene fits a phone, and the shell stays in view while it's being changed" {
  tab = open_tab("/")
  tab.resize(360, 740)
  for scene in ["Life", "Cutaway", "Plan"] {
    tab.click(scene)
    expect not tab.overflows_horizontally(css("html"))
  }

  tab.click("Remove this wall")
  expect tab.bounding_box(css("#stage")).y >= 0.0
}
