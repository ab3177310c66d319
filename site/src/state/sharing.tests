import test_tabs { css, open_tab }
import ../helpers { ask, figures, link_to, open_cutaway, open_plan }
import ../rules/examples { first_draft }

with test_tabs

test "a link gives a friend the same shell, and Undo gives them back their own" {
  mine = open_cutaway(sea: "Ancient sea", sliders: [("Widening", 37)])
  mine.click("Copy link")
  copied = mine.copied() else panic("nothing was copied")
  query = copied.cut('?').1 else panic("the link has no query")

  friend = open_tab("/?{query}", browser: "friend")
  expect friend.value("Widening") == "37" and friend.address() == "/"
  expect friend.attribute("Ancient sea", "aria-pressed") == "true"
  friend.click("Undo")
  expect friend.value("Widening") == "25"
}

test "a link that was cut short is refused" {
  tab = open_plan(address: "/?shell=eyJzZWEi")
  expect tab.is_visible("That link doesn't hold a whole plan.") and tab.is_disabled("Undo")
}

const link_notice = "This plan came from a link. Undo brings back your own."

test "a link can give one sea another's plan, whose offers still show only in their own sea" {
  set_time_limit(120s)
  tab = open_plan(address: link_to("ancient", json.encode(first_draft(:reef))))
  expect tab.is_visible(link_notice)
  for target in ["Reef slope", "Cutaway"] { tab.click(target) }
  offers = ask(tab)
  expect offers.size == 3
  for target in ["Plan", "Ancient sea"] { tab.click(target) }
  expect figures(tab) == [70, 11, 94]
  expect tab.count(css(".offer")) == 0 and tab.is_visible("What would help?")
  for target in ["Plan", "Reef slope", "Cutaway"] { tab.click(target) }
  expect tab.texts(css(".offer h3")) == offers
}

test "a link to the plan that's already there replaces nothing, and says nothing" {
  tab = open_plan()
  tab.type("Widening", "41")
  var plan = first_draft(:reef)
  plan.coil.widening = 41
  tab.visit(link_to("reef", json.encode(plan)))
  expect tab.value("Widening") == "41" and not tab.has_text(css("body"), "link")
  expect tab.is_disabled("Undo") and tab.address() == "/"
}

test "a link's text stays as it is, since people have sent them" {
  tab = open_cutaway(sliders: [("How many", 2)])
  tab.click("Copy link")
  walls = `[{"month":-30,"thickness":22},{"month":142,"thickness":22}]`
  plan = `{"coil":{"widening":28,"tightness":100},"walls":` + walls + `}`
  expect tab.copied()?.ends_with(link_to("reef", plan)) == true
}
