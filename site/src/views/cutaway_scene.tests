import test_tabs { BrowserTab, becomes_true, css, wait }
import ../draw/camera { Camera }
import ../draw/framing { Framing, cutaway_camera }
import ../draw/paint { Lettering, at }
import ../helpers {
  FakeLettering, Writing, canvas_size, color, gauges, grade_walls, open_crumbling_shell,
  open_cutaway, open_life, open_plan, read_frame, take_offer, texts_near,
}
import ../rules/coil { Coil }
import ../rules/vector { Vector }

with test_tabs

fn draft_camera(tab: BrowserTab) -> Camera {
  cutaway_camera(Coil { widening: 28, tightness: 100 }, canvas_size(tab, "#stage"))
}

// Where the first draft's lip was at an age in months, a share of the way across the tube.
fn lip_at(tab: BrowserTab, age: F64, share: F64) -> Vector {
  draft_camera(tab).spot(1.5 + age / 72.0, share)
}

fn color_at_age(tab: BrowserTab, month: Int, share: F64) -> Text {
  color(tab, "#stage", lip_at(tab, F64(month) - 0.1, share))
}

test "a life ends in the cutaway, which lists the ages of each trouble" {
  tab = open_life(140)
  tab.set_frame_rate(5)
  tab.click("Play")
  wait(2s)
  expect tab.texts(css("h3"))
    == ["Sank for 3 months", "Cracked 1 chamber", "Tipped from its food for 48 months"]
  expect tab.texts(css(".sank .pill")) == ["3 mo", "1 yr 3 mo", "7 yr"]
  expect tab.texts(css(".cracked .pill")) == ["6 yr 8 mo"]
  expect tab.texts(css(".tipped .pill"))
    == ["6 yr 1 mo to 6 yr 2 mo", "7 yr 11 mo to 8 yr 2 mo", "8 yr 7 mo to 12 yr"]
}

test "the shell is marked at those ages, and not between them" {
  tab = open_cutaway()
  expect color_at_age(tab, 84, 0.74) == "#a58bff" and color_at_age(tab, 87, 0.74) != "#a58bff"
  expect color_at_age(tab, 80, 0.58) == "#ff5d6c" and color_at_age(tab, 84, 0.58) != "#ff5d6c"
  for month in [95, 98, 103, 144] { expect color_at_age(tab, month, 0.88) == "#ffc53d" }
  for month in [93, 100, 101] { expect color_at_age(tab, month, 0.88) != "#ffc53d" }
}

test "an age in the report leads back to that moment" {
  tab = open_cutaway()
  tab.click("Sank at 7 yr")
  expect tab.texts(css(".age")) == ["7 yr"] and tab.texts(css(".pill")) == ["Sinking"]
  expect tab.is_focused("Age")

  // The food is at 363 m, and one percent too little lift costs another 10.
  expect gauges(tab)[..3] == ["94% of its weight", "373 m", "14° up"]
  expect tab.has_text(css(".sank .detail"), "Gas lifts 8.33 g of 8.83 g")
}

test "following the advice gives a life with no marks" {
  tab = open_cutaway()
  tab.click("Change the plan")
  tab.type("Widening", "30")
  tab.type("How many", "26")
  tab.click("Hatch it")
  tab.click("Skip to the cutaway")
  expect tab.is_visible("Upright at every age") and tab.count(css(".finding")) == 0
}

test "the table gives each chamber's wall and its fate" {
  tab = open_cutaway()
  tab.click("Every chamber")
  rows = tab.texts(css("tbody tr")).filter(row => not row.is_empty())

  // The seventh wall spans from 3.36 mm to 15.44 mm, and is 1.4% as thick as that.
  expect rows[6] == "7 3 yr 3 mo 0.169 mm 350 m Cracked at 352 m, aged 6 yr 8 mo"
  expect rows[0] == "1 in the egg 0.097 mm 550 m 100% drained"
  tab.press("escape")
  expect tab.count(css("dialog")) == 0
}

test "the cutaway can be saved as a picture" {
  tab = open_cutaway()
  tab.click("Save picture")
  expect becomes_true(5s, () => tab.downloads().size == 1)
  expect tab.downloads()[0].name == "shell.png" and tab.downloads()[0].body[1..].starts_with("PNG")
}

test "the cutaway shows the safe depths that were planned" with Lettering = FakeLettering {} {
  set_time_limit(120s)
  tab = open_plan()
  grade_walls(tab)
  tab.type("Thickness", "3")
  tab.click("Cutaway")
  camera = draft_camera(tab)
  depths = read_frame(tab).stage.filter(it => it.text.ends_with(" m"))
  expect depths.size == 5

  // The thin wall has cracked, and still shows what it was safe to.
  for (month, depth) in [(90, 800), (102, 850), (114, 900), (125, 75), (137, 1000)] {
    middle = camera.spot(camera.coil.rear_at(F64(month)), 0.5)
    expect texts_near(depths, middle, 20.0) == ["{depth} m"]
  }
}

test "each birthday is numbered where the lip then was" with Lettering = FakeLettering {} {
  set_time_limit(120s)
  tab = open_cutaway()
  numbers = read_frame(tab).stage.filter(it => it.text.to_int() is not none)

  // The first birthday is too far in to have room.
  expect numbers.size == 11
  for year in 2..=12 {
    expect texts_near(numbers, lip_at(tab, F64(year * 12), 1.0), 6.0) == ["{year}"]
  }
}

test "without the fake, a birthday's number is really inked on its dot" {
  tab = open_cutaway()

  // The eighth is at the top of the shell, so its dot is straight above the rim.
  middle = lip_at(tab, 96.0, 1.0) - at(0.0, 5.0)
  expect color(tab, "#stage", middle - at(7.0, 0.0)) == "#fff8ea"
  reds =
    List.filled_by(7, step => tab.color_at(css("#stage"), middle.x + F64(step - 3), middle.y).r)
  expect reds.any(red => red < 160)
}

// Whether a thin, fairly level line lights up the dark backdrop at a place.
fn has_line(tab: BrowserTab, place: Vector) -> Bool {
  [0.0, -1.0, 1.0].any(down => tab.color_at(css("#stage"), place.x, place.y + down).r > 70)
}

test "each callout gives the ages of the mark that it points to" with Lettering = FakeLettering {} {
  set_time_limit(120s)
  tab = open_cutaway()
  stage = read_frame(tab).stage
  expected = [
    ("Sank", "3 mo", 3.0, 0.74),
    ("Sank", "1 yr 3 mo", 15.0, 0.74),
    ("Sank", "7 yr", 84.0, 0.74),
    ("Cracked", "6 yr 8 mo", 80.0, 0.58),
    ("Tipped", "6 yr 1 mo to 6 yr 2 mo", 73.5, 0.88),
    ("Tipped", "7 yr 11 mo to 8 yr 2 mo", 96.5, 0.88),
    ("Tipped", "8 yr 7 mo to 12 yr", 123.5, 0.88),
  ]
  expect stage.count(it => it.text.ends_with(" mo") or it.text.ends_with(" yr")) == expected.size
  for (trouble, ages, middle, share) in expected {
    place = stage.first_where(it => it.text == ages)?.place else panic("no callout says {ages}")
    expect texts_near(stage, place - at(0.0, 16.0), 1.0) == [trouble]

    // Its line leaves the words level, and then bends toward the mark. It can be seen only until it
    // reaches the bright shell. One heads for a point beside its mark, to get round the 6.
    mark = lip_at(tab, middle, share) + if middle == 73.5 { at(-11.0, 14.0) } else { Vector {} }
    bend = place + at(if place.x < mark.x { 32.0 } else { -32.0 }, -8.0)
    onward = bend + (mark - bend) * (16.0 / (mark - bend).length())
    expect has_line(tab, onward) and not has_line(tab, onward + at(0.0, 4.0))
  }
}

test "a young shell's sinking isn't hidden by its tipping" {
  tab = open_cutaway(sea: "Twilight deep")
  expect tab.texts(css(".pill")) == ["1 yr 2 mo", "0 mo to 12 yr"]
  camera = cutaway_camera(Coil { widening: 32, tightness: 50 }, canvas_size(tab, "#stage"))
  across = List.filled_by(
    21,
    step => color(tab, "#stage", camera.spot(1.5 + 13.9 / 72.0, F64(step) / 20.0)),
  )
  expect across.has("#ffc53d") and across.has("#a58bff")
}

// The contrast between the lightest and the darkest pixel along the middle of a chamber's depth,
// as a ratio of luminances. Text needs 3 to 1 at the very least.
fn depth_contrast(tab: BrowserTab, coil: Coil, from: Int, to: Int) -> F64 {
  turns = (coil.rear_at(F64(from)) + coil.rear_at(F64(to))) / 2.0
  middle = cutaway_camera(coil, canvas_size(tab, "#stage")).spot(turns, 0.42)
  luminances = List
    .filled_by(16, step => {
      pixel = tab.color_at(css("#stage"), middle.x + F64(step - 8), middle.y)
      (F64(pixel.r * 2 + pixel.g * 7 + pixel.b) / 2550.0).pow(2.2) + 0.05
    })
    .sorted()
  luminances[15] / luminances[0]
}

test "the safe depth can be read in a chamber that's nearly half drained" {
  tab = open_plan()
  tab.resize(1280, 800, pixel_ratio: 2.0)
  tab.click("Twilight deep")
  tab.click("Cutaway")
  expect depth_contrast(tab, Coil { widening: 32, tightness: 50 }, 135, 142) >= 3.0
}

test "a safe depth can be read at any level of water, and in a flooded chamber" {
  set_time_limit(120s)
  tab = open_plan(sea: "Twilight deep")
  for _ in 15..24 { tab.click("Next wall") }

  // The wall before the last is in month 135. The later the last is, the less of its room is
  // drained.
  sealed = each(140, 142, 144)
  tab.type("Sealed at", "{sealed}")
  tab.type("Thickness", each("2", "35"))
  tab.resize(1280, 800, pixel_ratio: 2.0)
  tab.click("Cutaway")
  expect depth_contrast(tab, Coil { widening: 32, tightness: 50 }, 135, sealed) >= 3.0
}

test "a chamber that cracks in the very last month is drawn flooded too" {
  tab = open_plan()
  tab.click("Next wall")
  tab.type("Sealed at", "144")
  tab.type("Thickness", "2")
  tab.click("Cutaway")
  expect tab.texts(css(".cracked .pill")) == ["6 yr 8 mo", "12 yr"]
  camera = draft_camera(tab)
  expect color(tab, "#stage", camera.spot(camera.coil.rear_at(132.5), 0.96)) == "#5a2a44"
}

test "a tipped shell isn't told to take Widening past its end" {
  set_time_limit(120s)
  (sea, levels, age, advice) = each(
    (
      "Ancient sea",
      [20, 100, 25, 10, 36],
      "4 yr 9 mo",
      "Its head pointed below its food. Mend the cracks first.",
    ),
    (
      "Twilight deep",
      [45, 80, 7, 43, 23],
      "7 mo",
      "Its head pointed above its food. Its widening can go no further, so try other walls or another tightness.",
    ),
  )
  names = ["Widening", "Tightness", "How many", "Innermost thickness", "Outermost thickness"]
  tab = open_cutaway(sea: sea, sliders: List.filled_by(5, index => (names[index], levels[index])))
  expect tab.texts(css(".tipped .pill"))[0].starts_with(age)
  expect tab.texts(css(".finding.tipped p")) == [advice]
}

test "a trouble shows its first six ages, until the rest are asked for" {
  set_time_limit(120s)
  tab = open_crumbling_shell()
  first = tab.texts(css(".cracked .pill"))
  expect tab.is_visible("Cracked 40 chambers") and tab.texts(css(".more")) == ["Show 17 more"]
  expect (first.size, first[0], first[5]) == (6, "3 yr 11 mo", "5 yr 7 mo")
  tab.click("Show 17 more")
  all = tab.texts(css(".cracked .pill"))
  expect all.size == 23 and all[..6] == first and tab.is_focused("Show fewer")
  tab.click("Show fewer")
  expect tab.texts(css(".cracked .pill")) == first
}

// The line that's written under a callout's ages.
fn under_callout(tab: BrowserTab, ages: Str) -> List<Text> {
  stage = read_frame(tab).stage
  stage
    .filter(it => it.text == ages)
    .flat_map(it => texts_near(stage, it.place + at(0.0, 16.0), 1.0))
}

test "a crack's callout names its wall, or says how many cracked"
    with Lettering = FakeLettering {} {
  set_time_limit(120s)
  if each(true, false) {
    expect under_callout(open_cutaway(), "6 yr 8 mo") == ["Wall 7 (safe to 350 m)"]
  } else {
    expect under_callout(open_crumbling_shell(), "3 yr 11 mo") == ["18 chambers cracked"]
  }
}

test "on any screen, the picture's writing is inside it and clear of the buttons"
    with Lettering = FakeLettering {} {
  set_time_limit(120s)
  window = each((320, 640), (360, 740), (740, 360), (1280, 800))
  tab = open_plan(window: window, has_touch_screen: true)
  tab.click("Cutaway")
  picture = tab.bounding_box(css("#stage"))
  others = tab.bounding_boxes(css(".stage :is(button, p)"))
  expect others.size == 5 and not others.any(box => box.overlaps(picture))

  // The buttons are in one row, which leaves the picture most of the room.
  expect picture.height > 200.0
  stage = read_frame(tab).stage
  expect stage.any(it => it.text == "12")
  for Writing { place, .. } in stage {
    expect 10.0 <= place.x <= picture.width - 10.0 and 10.0 <= place.y <= picture.height - 10.0
  }
}

test "a callout's line is drawn round the depth that it would have crossed"
    with Lettering = FakeLettering {} {
  set_time_limit(120s)
  tab = open_cutaway()
  depths = read_frame(tab).stage.filter(it => it.text == "550 m")
  tab.set_frame_rate(1)

  // The one furthest right is between a mark for sinking and its callout. Pearl has more red than
  // blue, and that line has less.
  place = depths.max_by(it => it.place.x)?.place else panic("no depth is written")
  bluish = List.filled_by(41, step => step - 20).filter(down => {
    pixel = tab.color_at(css("#stage"), place.x - 10.0, place.y + F64(down))
    pixel.b > pixel.r + 10
  })

  expect depths.size == 5 and not bluish.is_empty() and bluish.all(down => down.abs() > 6)
}

type Press = click | tap | enter_key

fn activate(tab: BrowserTab, button: Str, press: Press) {
  match press {
    :click => tab.click(button)
    :tap => tab.tap(button)
    :enter_key => tab.press_in(button, "enter")
  }
}

test "the middle can be magnified and put back, by pointer, touch or keyboard" {
  set_time_limit(120s)
  tab = open_cutaway()
  press = each(Press.all)
  if press == :tap { tab.resize(360, 740) }
  activate(tab, "Magnify", press)
  close = Framing(Coil { widening: 28, tightness: 100 }, canvas_size(tab, "#stage"), true).camera
  sank = close.spot(1.5 + 14.9 / 72.0, 0.74)
  expect color(tab, "#stage", sank) == "#a58bff"
  activate(tab, "Zoom out", press)
  expect color(tab, "#stage", sank) != "#a58bff" and color_at_age(tab, 120, 0.88) == "#ffc53d"
}

test "the magnified middle has its own birthdays, depths and callouts"
    with Lettering = FakeLettering {} {
  set_time_limit(120s)
  tab = open_cutaway()
  tab.click("Magnify")
  stage = read_frame(tab).stage
  close = Framing(Coil { widening: 28, tightness: 100 }, canvas_size(tab, "#stage"), true).camera
  for year in 1..=3 {
    expect texts_near(stage, close.spot(1.5 + F64(year) / 6.0, 1.0), 6.0) == ["{year}"]
  }

  // Wall 7 closes the chamber from month 27 to month 39.
  expect texts_near(stage, close.spot(close.coil.rear_at(33.0), 0.45), 20.0) == ["350 m"]
  expect stage
      .filter(it => it.text.ends_with(" mo") or it.text.ends_with(" yr"))
      .map(it => it.text)
      .sorted()
    == ["1 yr 3 mo", "3 mo"]
}

test "the next life starts with six ages again" {
  set_time_limit(120s)
  tab = open_crumbling_shell()
  tab.click("Show 17 more")
  take_offer(tab, 2)
  expect tab.count(css(".cracked .pill")) == 6 and not tab.is_visible("Cracked 40 chambers")
}
