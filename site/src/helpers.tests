import codec
import test_tabs { BrowserTab, css, open_blank_tab, wait }
import ./draw/camera { plan_camera }
import ./draw/paint { Lettering, Pen }
import ./rules/coil { Coil }
import ./rules/plan { Wall }
import ./rules/vector { Vector }

pub const refusal = "Another tab has changed this sea's plan since this life was grown, so nothing was changed. Go to Plan to see it."

// Opens a tab in Plan, and then chooses a sea and sets some sliders. It has one frame a second,
// which makes steps quick, so a test that watches something move should set a rate of its own.
pub fn open_plan(
  sea: Str? = none,
  sliders: [(Str, Int)] = [],
  window: (Int, Int)? = none,
  has_touch_screen: Bool = false,
  saved: Str? = none,
  address: Str = "/",
) -> BrowserTab {
  tab = open_blank_tab()
  tab.set_frame_rate(1)
  if has_touch_screen { tab.add_touch_screen() }
  if window is some((width, height)) { tab.resize(width, height) }
  if saved is some(text) { tab.store(:local, "notebook", text) }
  tab.visit(address)
  if sea is some(title) { tab.click(title) }
  for (slider, value) in sliders { tab.type(slider, "{value}") }
  tab
}

// The same, and then on to the life, paused in a month.
pub fn open_life(month: Int, sea: Str? = none, sliders: [(Str, Int)] = []) -> BrowserTab {
  tab = open_plan(sea: sea, sliders: sliders)
  tab.click("Hatch it")
  tab.type("Age", "{month}")
  tab
}

// The same, and then on to the cutaway.
pub fn open_cutaway(
  sea: Str? = none,
  sliders: [(Str, Int)] = [],
  window: (Int, Int)? = none,
) -> BrowserTab {
  tab = open_plan(sea: sea, sliders: sliders, window: window)
  tab.click("Cutaway")
  tab
}

// The reef's first draft with 40 walls that are far too thin.
pub fn open_crumbling_shell() -> BrowserTab {
  open_cutaway(sliders: [
    ("Innermost thickness", 10),
    ("Outermost thickness", 10),
    ("How many", 40),
  ])
}

// A pixel of a canvas, written as it would be in CSS.
pub fn color(tab: BrowserTab, canvas: Str, place: Vector) -> Text {
  pixel = tab.color_at(css(canvas), place.x, place.y)
  "#{pixel.r.hex(2)}{pixel.g.hex(2)}{pixel.b.hex(2)}"
}

pub fn canvas_size(tab: BrowserTab, canvas: Str) -> Vector {
  box = tab.bounding_box(css(canvas))
  Vector { x: box.width.round(), y: box.height.round() }
}

// How far across either chart an age in months is, worked out without the page's own code.
pub fn chart_x(tab: BrowserTab, age: F64) -> F64 {
  58.0 + (canvas_size(tab, "#chart").x - 78.0) * (age + 30.0) / 174.0
}

// Where a month and a depth are on the planning chart, likewise.
pub fn on_chart(tab: BrowserTab, month: Int, depth: Int) -> Vector {
  Vector {
    x: chart_x(tab, F64(month)),
    y: 10.0 + (canvas_size(tab, "#chart").y - 36.0) * F64(depth) / 1250.0,
  }
}

// The middle of the wall that the first draft would build in a month.
pub fn on_shell(tab: BrowserTab, month: Int) -> Vector {
  coil = Coil { widening: 28, tightness: 100 }
  plan_camera(coil, canvas_size(tab, "#stage")).spot(coil.rear_at(F64(month)), 0.5)
}

pub fn point(tab: BrowserTab, canvas: Str, place: Vector) {
  tab.point_at(css(canvas), place.x, place.y)
}

// Presses at one place and moves to another, and leaves the button held.
pub fn pull(tab: BrowserTab, canvas: Str, from: Vector, to: Vector) {
  point(tab, canvas, from)
  tab.pointer_down()
  point(tab, canvas, (from + to) / 2.0)
  point(tab, canvas, to)
}

pub fn click_at(tab: BrowserTab, canvas: Str, place: Vector) {
  point(tab, canvas, place)
  tab.pointer_down()
  tab.pointer_up()
}

pub type Hand = mouse | finger

// Presses at a place on a target, and stays down.
pub fn Hand.hold(self, tab: BrowserTab, target: Str, place: Vector) {
  if self == :finger { return tab.finger_down(target, place.x, place.y) }
  tab.point_at(target, place.x, place.y)
  tab.pointer_down()
}

pub fn Hand.move_to(self, tab: BrowserTab, target: Str, place: Vector) {
  match self {
    :mouse => tab.point_at(target, place.x, place.y)
    :finger => tab.finger_move(target, place.x, place.y)
  }
}

pub fn Hand.let_go(self, tab: BrowserTab) {
  match self {
    :mouse => tab.pointer_up()
    :finger => tab.finger_up()
  }
}

// Lays out 16 walls, of which no two have the same safe depth. They go from 250 m to 1000 m by 50,
// and the last six are sealed in months 85, 96, 108, 119, 131 and 142.
pub fn grade_walls(tab: BrowserTab) {
  tab.type("Innermost thickness", "10")
  tab.type("Outermost thickness", "40")
}

pub fn level(tab: BrowserTab, slider: Str) -> Int {
  tab.value(slider).to_int() else panic("{slider} isn't a slider")
}

// Where on a slider its thumb is at a value.
pub fn thumb_at(tab: BrowserTab, slider: Str, value: Int) -> Vector {
  [low, high] = ["min", "max"].filter_map(name => tab.attribute(slider, name)?.to_int())
    else panic("{slider} isn't a slider")
  travel = tab.bounding_box(slider).width - 16.0
  Vector { x: 8.0 + travel * F64(value - low) / F64(high - low), y: 11.0 }
}

// Steps through the panel to read every wall, and leaves the last one selected.
pub fn shown_walls(tab: BrowserTab) -> List<Wall> {
  while tab.is_enabled("Previous wall") { tab.click("Previous wall") }
  var walls = List<Wall>()
  loop {
    walls.push(Wall { month: level(tab, "Sealed at"), thickness: level(tab, "Thickness") })
    if tab.is_disabled("Next wall") { return walls }
    tab.click("Next wall")
  }
}

// The wall's number, its age and its safe depth.
pub fn shown_wall(tab: BrowserTab) -> Text {
  [title, age, thickness] = tab.texts(css(".one-wall :is(h2, .reading)")) else panic("no wall")
  "{title}, {age},{thickness.cut(',').1 else ""}"
}

pub fn is_paused_at(tab: BrowserTab, age: Str) -> Bool {
  tab.is_visible("Play") and tab.texts(css(".age")) == [age]
}

// What a life's gauges read for lift, depth, tilt and chambers.
pub fn gauges(tab: BrowserTab) -> List<Text> { tab.texts(css(".gauge-reading")) }

// Goes to an age, and reads them there.
pub fn gauges_at(tab: BrowserTab, month: Int) -> List<Text> {
  tab.type("Age", "{month}")
  gauges(tab)
}

// Goes to the cutaway, and reads the report's months sunk, chambers cracked and months tipped.
pub fn figures(tab: BrowserTab) -> List<Int> {
  tab.click("Cutaway")
  ["sank", "cracked", "tipped"].map(trouble => {
    summary = tab.texts(css(".finding.{trouble} h3")).first() else return 0
    summary.words().list().filter_map(word => word.to_int())[0]
  })
}

// Asks for offers, waits for them, and returns their titles.
pub fn ask(tab: BrowserTab) -> List<Text> {
  tab.click("What would help?")
  wait(100ms)
  tab.texts(css(".offer h3"))
}

// Asks for offers, and takes the one at a position in the list.
pub fn take_offer(tab: BrowserTab, index: Int) { tab.click("Try it: {ask(tab)[index]}") }

// A friend's shell, as it's written in a link or the saved text.
pub fn plan_text(widening: Int) -> Text {
  coil = "\{\"widening\":{widening},\"tightness\":5}"
  walls = `[{"month":1,"thickness":5},{"month":2,"thickness":5}]`
  `{"coil":` + coil + `,"walls":` + walls + `}`
}

// The address that gives a sea a plan, which is in JSON.
pub fn link_to(sea: Str, plan: Str) -> Text {
  parcel = `{"sea":"` + sea + `","plan":` + plan + `}`
  "/?shell={codec.base64_url(parcel)}"
}

// A link to a friend's shell for the reef.
pub fn link(widening: Int) -> Text { link_to("reef", plan_text(widening)) }

pub fn saved_text(tab: BrowserTab) -> Text {
  tab.stored(:local, "notebook") else panic("nothing is saved")
}

pub data FakeLettering {}

pub FakeLettering is Lettering {
  fn write(self, _pen: Pen, _text: Str, _place: Vector) {}
}

pub data Writing { text: Text, place: Vector }
pub data Frame { stage: List<Writing> = [], chart: List<Writing> = [] }

// What's written on the two canvases from now on, for a while. The test has to provide
// FakeLettering.
pub fn read_frame(tab: BrowserTab, during: Duration = 100ms) -> Frame {
  tab.set_frame_rate(10)
  seen = Lettering.write.calls.size
  wait(during)
  calls = Lettering.write.calls[seen..]
  var frame = Frame {}
  for call in calls {
    // The chart is drawn last.
    is_chart = call.args.pen == calls[calls.size - 1].args.pen
    edit canvas = if is_chart { frame.chart } else { frame.stage }
    writing = Writing { text: call.args.text, place: call.args.place }

    // A wait draws a few frames, which are all alike while nothing is playing.
    if not canvas.has(writing) { canvas.push(writing) }
  }

  frame
}

pub fn texts_near(writings: [Writing], place: Vector, pixels: F64) -> List<Text> {
  writings.filter(it => (it.place - place).length() <= pixels).map(it => it.text)
}
