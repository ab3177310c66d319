import test_tabs { open_tab }

with test_tabs

test "a link gives a friend the same shell, and Undo gives them back their own" {
  mine = open_tab("/")
  mine.click("Ancient sea")
  mine.type("Widening", "37")
  mine.click("Cutaway")
  mine.click("Copy link")
  link = mine.copied() else panic("nothing was copied")
  query = link.cut('?').1 else panic("the link has no query")

  friend = open_tab("/?{query}", browser: "friend")
  expect friend.value("Widening") == "37" and friend.address() == "/"
  expect friend.attribute("Ancient sea", "aria-pressed") == "true"
  friend.click("Undo")
  expect friend.value("Widening") == "25"
}

test "a link that was cut short is refused" {
  tab = open_tab("/?shell=eyJzZWEi")
  expect tab.is_visible("That link doesn't hold a whole plan.") and tab.is_disabled("Undo")
}
