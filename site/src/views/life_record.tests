import test_tabs { BrowserTab, css }
import ../draw/paint { Lettering }
import ../helpers {
  FakeLettering, canvas_size, chart_x, color, on_chart, open_crumbling_shell, open_cutaway,
  open_life, point, pull, read_frame,
}
import ../rules/coil { Coil }
import ../rules/life { Life }
import ../rules/plan { Plan }

with test_tabs

// The color in a month, at a share of the way down the chart.
fn color_in(tab: BrowserTab, month: Int, share: F64, below: F64 = 0.0) -> Text {
  y = (canvas_size(tab, "#chart").y - 26.0) * share + below
  color(tab, "#chart", Vector { x: chart_x(tab, F64(month)), y })
}

test "each trouble is a dot at its age and its value, once that age is reached" {
  tab = open_life(144)

  // It cracked at 352 m of 670, had 94% lift on a scale from 100 to 80, and tilted 16° of 20.
  cracked = 352.0 / 670.0
  expect color_in(tab, 80, 0.36 * cracked, below: 8.0 * (1.0 - cracked)) == "#ff5d6c"
  expect color_in(tab, 84, 0.45 + 0.15 * 6.0 / 20.0) == "#a58bff"
  expect color_in(tab, 73, 0.69 + 0.31 * 4.0 / 40.0) == "#ffc53d"
  tab.type("Age", "78")
  expect color_in(tab, 84, 0.45 + 0.15 * 6.0 / 20.0) == "#000000"
}

test "dragging along the chart visits each age, until it's let go" {
  tab = open_life(0)
  pull(tab, "#chart", on_chart(tab, 10, 500), on_chart(tab, 41, 500))
  tab.pointer_up()
  point(tab, "#chart", on_chart(tab, 100, 500))
  expect tab.texts(css(".age")) == ["3 yr 5 mo"]
}

test "a finger visits an age by a tap, or by sliding along the chart" {
  tab = open_life(0)
  (first, second) = (on_chart(tab, 10, 500), on_chart(tab, 41, 500))
  tab.finger_down(css("#chart"), first.x, first.y)
  tab.finger_up()
  expect tab.texts(css(".age")) == ["10 mo"]
  tab.finger_down(css("#chart"), first.x, first.y)
  tab.finger_move(css("#chart"), second.x, second.y)
  expect tab.texts(css(".age")) == ["3 yr 5 mo"]
}

fn scales(tab: BrowserTab) -> List<Text> {
  read_frame(tab).chart
    .filter(it => it.place.x < 70.0)
    .sorted_by(it => it.place.y)
    .map(it => it.text)
}

test "each strip has its name between the ends of its scale" with Lettering = FakeLettering {} {
  set_time_limit(120s)
  tab = open_life(144)
  expect scales(tab) == ["0 m", "Depth", "670 m", "100%", "Lift", "80%", "21°", "Tilt", "-20°"]
}

test "the cutaway's chart has the last life behind it, on scales that fit both"
    with Lettering = FakeLettering {} {
  set_time_limit(120s)
  tab = open_cutaway(sliders: [("Innermost thickness", 10), ("Outermost thickness", 10)])
  wide = scales(tab)
  expect tab.count(css(".key")) == 0
  for target in ["Plan", "Show one that works", "Cutaway"] { tab.click(target) }
  expect scales(tab) == wide and tab.texts(css(".key")) == ["This life", "The last plan"]
  tab.set_frame_rate(1)
  tab.resize(1280, 800, pixel_ratio: 2.0)

  // At 10 years, the thin shell lay on the floor at 610 m with no lift, and the other was at 460 m.
  for (depth, expected) in [(610.0, "#6f8fa3"), (460.0, "#fff8ea")] {
    expect color_in(tab, 120, 0.36 * depth / 670.0, below: 8.0 * (1.0 - depth / 670.0)) == expected
  }

  expect color_in(tab, 120, 0.6) == "#6f8fa3" and color_in(tab, 120, 0.45) == "#fff8ea"
  thin = Life(Plan(Coil { widening: 28, tightness: 100 }, 16, 10, 10), :reef)
  ends = [wide[6], wide[8]].map(text => text.replace("°", "").to_float() else panic("no scale"))
  share = (ends[0] - F64(thin.at(120).tilt())) / (ends[0] - ends[1])
  expect color_in(tab, 120, 0.69 + 0.31 * share) == "#6f8fa3"

  // A life that's being played has the chart to itself.
  tab.resize(1280, 800)
  for target in ["Plan", "Life", "Pause"] { tab.click(target) }
  expect scales(tab)[5] == "80%" and wide[5] == "0%" and tab.count(css(".key")) == 0
}

test "a tilt that passes 180° isn't drawn through upright, in this life or the last" {
  set_time_limit(120s)
  tab = open_crumbling_shell()
  if each(false, true) {
    for target in ["Plan", "Show one that works", "Cutaway"] { tab.click(target) }
  }

  // The scale runs from 180° to -179°. The tilt is near one end or the other from 4 years on, so
  // nothing should be drawn at 90°, apart from the line that first takes it there.
  y = (canvas_size(tab, "#chart").y - 26.0) * (0.69 + 0.31 * 0.25)
  ages = [47.5, 83.25, 84.75, 96.25, 97.75]
  marked = ages.filter(age => tab.color_at(css("#chart"), chart_x(tab, age), y).a > 0)
  expect marked == [47.5]
}
