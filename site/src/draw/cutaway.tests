import test_tabs
import ../helpers { canvas_size, color, open_cutaway }
import ../rules/coil { Coil }
import ../rules/examples { first_draft }
import ../rules/plan { Plan }
import ../rules/report { findings }
import ../rules/sea { Sea }
import ../rules/sketches { Sketch }
import ../rules/trouble { Spell }
import ../rules/vector { Vector }
import ./framing { cutaway_camera }
import ./marks { mark_at }
import ./paint { curve }
import ./shell_picture { depth_patch }

test "on any coil and any screen, each trouble shows at each age that had it" with test_tabs {
  set_time_limit(120s)
  coil = Coil { widening: each(20, 45), tightness: each(0, 100) }
  tab = open_cutaway(
    sliders: [
      ("Widening", coil.widening),
      ("Tightness", coil.tightness),
      ("Innermost thickness", 2),
      ("Outermost thickness", 2),
    ],
    window: (each(1280, 360), 800),
  )
  camera = cutaway_camera(coil, canvas_size(tab, "#stage"))
  all = findings(Life(Plan(coil, 16, 2, 2), :reef))
  expect all.size == 3
  for finding in all {
    for spell in finding.spells {
      for month in spell.from..=spell.to {
        // A birthday's dot could hide a mark too.
        if month > spell.from and month % 12 != 0 { continue }
        place = mark_at(camera, finding.trouble, F64(month))

        // A chamber's depth may be written across it.
        nudges = [at(0.0, 0.0), at(1.0, 1.0), at(-1.0, -1.0), at(1.0, -1.0), at(-1.0, 1.0)]
        shows = nudges.any(nudge => color(tab, "#stage", place + nudge) == finding.trouble.color)
        expect (finding.trouble, month, shows) == (finding.trouble, month, true)
      }
    }
  }
}

// Points that are a pixel or less apart, all along a line.
fn along(line: [Vector]) -> List<Vector> {
  var points = List<Vector>()
  for index in 1..line.size {
    (from, way) = (line[index - 1], line[index] - line[index - 1])
    points += curve(way.length().to_int_clamped() + 1, share => from + way * share)
  }

  points
}

// The canvas in a laptop's window, a large one, the narrowest and lowest with callouts, and a
// phone.
const sizes = [
  at(882.0, 451.0), at(1360.0, 800.0), at(680.0, 800.0), at(860.0, 296.0), at(342.0, 250.0),
]

// Checks a cutaway's writing, and returns how many birthdays and depths are written.
fn expect_legible(life: Life, size: Vector, is_magnified: Bool = false) -> Int {
  framing = Framing(life.plan.coil, size, is_magnified)
  camera = framing.camera
  all = findings(life)
  layout = lay_out(framing, life.at(last_month).shell.chambers, all)
  lines = layout.leaders.flat_map(leader => along(leader.line()))
  marks =
    all.flat_map(it => it.spells.flat_map(spell => along(mark_line(camera, it.trouble, spell))))

  // The longest callout, "10 yr 11 mo to 11 yr 10 mo", is 144 pixels wide.
  words = layout.leaders.map(it => Patch {
    center: it.end + at(it.side * 80.0, 8.0),
    half: at(72.0, 22.0),
  })

  numbers = layout.years.map(year => Patch {
    center: number_patch(camera, year).center,
    half: at(if year < 10 { 3.5 } else { 7.0 }, 4.5),
  })

  writing = words + numbers + layout.depths.map(it => it.patch)
  canvas = Patch { center: size / 2.0, half: size / 2.0 }
  for index, patch in writing {
    expect canvas.has(patch.center - patch.half) and canvas.has(patch.center + patch.half)
    expect not lines.any(point => patch.has(point))
    expect not marks.any(point => patch.grown(1.5).has(point) and framing.shows(point, 0.0))
    expect not writing[..index].any(other => other.overlaps(patch))
  }

  layout.years.size + layout.depths.size
}

type Screen = Int where 0 <= it < 5

test "no line, mark or other writing touches a cutaway's writing" (
  sketch: Sketch,
  sea: Sea,
  screen: Screen,
) {
  set_time_limit(120s)
  life = Life(sketch.plan(), sea)
  for is_magnified in [false, true] {
    _ = expect_legible(life, sizes[screen], is_magnified: is_magnified)
  }
}

test "the first drafts stay legible without losing a birthday or a depth" {
  for sea in Sea.all {
    life = Life(first_draft(sea), sea)
    for size in sizes {
      camera = cutaway_camera(life.plan.coil, size)
      chambers = life.at(last_month).shell.chambers
      roomy = numbered_years(camera).size
        + chambers.count(it => depth_patch(camera, it.room, 0.42) is not none)
      expect (sea, size, expect_legible(life, size)) == (sea, size, roomy)
    }
  }
}

test "the lens holds all of the first three years, much larger and with their birthdays" (
  coil: Coil,
) {
  for size in sizes {
    framing = Framing(coil, size, true)
    expect framing.camera.scale > 2.5 * cutaway_camera(coil, size).scale
    expect framing.camera.along(0.0, 2.0, 1.0).all(point => framing.shows(point, 10.0))
    expect lay_out(framing, [], []).years[..3] == [1, 2, 3]
  }
}

test "a magnified spell's callout points to the part that's in the first three years" {
  spells = [(0, 0), (30, 144)].map(((from, to)) => Spell { from, to })
  framing = Framing(Coil { widening: 30, tightness: 100 }, sizes[0], true)
  found = [
    Finding { trouble: :sank, spells, summary: "", advice: "" },
    Finding { trouble: :cracked, spells: [Spell { from: 37, to: 37 }], summary: "", advice: "" },
  ]
  anchors = lay_out(framing, [], found).leaders
    .map(it => it.callout)
    .sorted_by(it => it.spell.from)
    .map(it => it.anchor)
  expect anchors == [0.0, 33.0].map(age => mark_at(framing.camera, :sank, age))
}

test "the marks on the narrowest tube leave its birthdays legible" {
  life = Life(Plan(Coil { widening: 20, tightness: 0 }, 2, 2, 2), :reef)
  for size in sizes { expect expect_legible(life, size) >= 6 }
}
