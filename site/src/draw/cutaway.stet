// The finished shell. A shell grows at its lip, so each stretch of its rim belongs to one age, and
// that's where the troubles of that age are marked.
import browser
import math { tau }
import ../rules/age { Month, last_month }
import ../rules/coil { Coil, adult_turns, mouth_at }
import ../rules/life { Life }
import ../rules/report { Finding, Spell, Trouble, what_cracked }
import ../rules/shell { Chamber }
import ../rules/vector { Vector }
import ./camera { Camera }
import ./clearance { Patch, detour }
import ./paint { Pen, at, curve, ink, ivory, mist, mix }
import ./shell_picture { depth_patch, draw_safe_depths, draw_shell }

const last_magnified_month = 36
const callouts_per_trouble = 3
const callout_width = 170.0

// In pixels. That's room for a birthday's dot on the rim.
const rim_margin = 22.0

// In pixels. That's room for the thinnest mark and its outline.
const least_track_gap = 5.0
const widest_mark = 7.0
const dot_radius = 10.0

type Year = Int where 1 <= it <= 12

// Each trouble has its own track, so that none hides another. This gives how far across the tube it
// is, and how many tracks lie outside it.
table track(trouble: Trouble) -> (F64, F64) {
  :tipped  => (0.88, 0.0)
  :sank    => (0.74, 1.0)
  :cracked => (0.58, 2.0)
}

// Where a trouble at an age, in months, is marked. If the tube is too narrow for the tracks, they
// spread toward the axis, but stop short of it.
fn mark_at(camera: Camera, trouble: Trouble, age: F64) -> Vector {
  (turns, (share, outside)) = (mouth_at(age), track(trouble))
  arm = camera.spot(turns, share) - camera.axis
  room = (track(:tipped).0 - share) * camera.width(turns)
  shortfall = max(outside * least_track_gap - room, 0.0)
  distance = max(arm.length() - shortfall, (3.0 - outside) * least_track_gap)
  camera.axis + arm * (distance / arm.length())
}

pub fn cutaway_camera(coil: Coil, size: Vector) -> Camera {
  Camera.portrait(
    coil,
    size,
    at(if has_callouts(size) { callout_width } else { rim_margin }, rim_margin),
  )
}

fn has_callouts(size: Vector) -> Bool { size.x >= 680.0 }

// How the shell sits on the canvas. A magnified one is seen through a round lens of this radius, so
// that the callouts still have a plain background.
pub data Framing { size: Vector, camera: Camera, lens: F64? = none }

pub fn Framing.new(coil: Coil, size: Vector, is_magnified: Bool) -> Framing {
  whole = cutaway_camera(coil, size)
  if not is_magnified { return Framing { size, camera: whole } }
  beside = if has_callouts(size) { callout_width } else { 4.0 }
  lens = max(min(size.x / 2.0 - beside, size.y / 2.0 - 4.0), 0.0)
  camera = whole.close_up(mouth_at(F64(last_magnified_month)), size / 2.0, lens - rim_margin)
  Framing { size, camera, lens }
}

// Whether all that's within `reach` of a place can be seen.
fn Framing.shows(self, place: Vector, reach: F64) -> Bool {
  lens = @lens else return true
  (place - @size / 2.0).length() + reach <= lens
}

// Hides all that's drawn outside the lens, until the pen is restored.
fn Framing.clip(self, pen: Pen) {
  pen.save()
  lens = @lens else return
  pen.begin_path()
  pen.arc(@size.x / 2.0, @size.y / 2.0, lens, 0, tau)
  pen.clip()
}

pub fn draw_cutaway(pen: Pen, framing: Framing, life: Life, findings: [Finding]) {
  claim before draw_shell(_, _, drawn, _, _) {
    every chamber in drawn { chamber.crack is none or chamber.gas == 0.0 }
  }

  camera = framing.camera
  chambers = life.at(last_month).shell.chambers.map(flood_if_cracked)
  draw_backdrop(pen, framing)
  framing.clip(pen)
  draw_shell(pen, camera, chambers, adult_turns)
  pen.restore()

  layout = lay_out(framing, chambers, findings)
  for leader in layout.leaders { draw_callout(pen, life, leader) }
  draw_birthdays(pen, camera, layout.years)
  framing.clip(pen)
  for finding in findings {
    for spell in finding.spells { draw_mark(pen, camera, finding.trouble, spell) }
  }

  pen.restore()
  for depth in layout.depths {
    draw_safe_depths(pen, camera, [depth.chamber], across: depth.across)
  }
}

// A chamber's safe depth, which is written a share of the way across the tube.
data Depth { chamber: Chamber, across: F64, patch: Patch }

// A callout's line goes from its anchor by way of `bends` to `end`, and its words are on one side.
data Leader { callout: Callout, bends: List<Vector>, end: Vector, side: F64 }

fn Leader.line(self) -> List<Vector> { [@callout.anchor] + @bends + [@end] }

data Layout { years: List<Year>, depths: List<Depth>, leaders: List<Leader> }

// The depths keep clear of the marks and the birthdays, and the callouts' lines go round them all.
fn lay_out(framing: Framing, chambers: [Chamber], findings: [Finding]) -> Layout {
  Framing { size, camera, lens } = framing
  years =
    birthdays(camera).filter(year => framing.shows(number_patch(camera, year).center, dot_radius))
  numbers = years.map(year => number_patch(camera, year))
  dots = numbers.map(it => Patch { ..it, half: at(dot_radius, dot_radius) })
  marks = findings.flat_map(it => it.spells.map(spell => mark_line(camera, it.trouble, spell)))
  depths = place_depths(camera, chambers, dots, marks)
    .filter(it => framing.shows(it.patch.center, it.patch.half.length()))
  if not has_callouts(size) { return Layout { years, depths, leaders: [] } }

  // A line that starts under a birthday's dot should still keep away from its number.
  writing = numbers + dots.map(dot => dot.grown(2.0)) + depths.map(it => it.patch.grown(3.0))
  all = callouts(
    camera,
    findings,
    until: if lens is none { last_month } else { last_magnified_month },
  )
  leaders = column(size, all[..all.size / 2], -1.0, writing)
    + column(size, all[all.size / 2..], 1.0, writing)

  // On the rare occasion that a line has no way round some writing, the writing is left out.
  lines = leaders.map(leader => leader.line())
  Layout {
    years: years.filter(
      year => not lines.any(line => number_patch(camera, year).is_crossed_by(line))
    ),
    depths: depths.filter(it => not lines.any(line => it.patch.is_crossed_by(line))),
    leaders,
  }
}

fn place_depths(
  camera: Camera,
  chambers: [Chamber],
  dots: [Patch],
  marks: [List<Vector>],
) -> List<Depth> {
  var depths = List<Depth>()
  for chamber in chambers {
    for across in [0.42, 0.34, 0.5, 0.26] {
      patch = depth_patch(camera, chamber.room, across) else break
      if dots.any(dot => dot.overlaps(patch)) or depths.any(it => it.patch.overlaps(patch)) {
        continue
      }

      if marks.any(mark => patch.grown(widest_mark / 2.0 + 1.5).is_crossed_by(mark)) { continue }
      depths.push(Depth { chamber, across, patch })
      break
    }
  }

  depths
}

// A chamber that cracked in the last month has had no time to fill.
fn flood_if_cracked(chamber: Chamber) -> Chamber {
  if chamber.crack is none { chamber } else { Chamber { ..chamber, gas: 0.0 } }
}

fn draw_backdrop(pen: Pen, framing: Framing) {
  (size, middle) = (framing.size, framing.size / 2.0)
  glow = pen.create_radial_gradient(middle.x, middle.y, 0, middle.x, middle.y, middle.length())
  glow.add_color_stop(0, "#1b3c4e")
  glow.add_color_stop(1, "#06141f")
  pen.fill_style = glow
  pen.fill_rect(0, 0, size.x, size.y)
  if framing.lens is some(lens) {
    paint.dot(pen, middle, lens + 2.0, mist)
    paint.dot(pen, middle, lens, "#153040")
  }
}

fn mark_line(camera: Camera, trouble: Trouble, spell: Spell) -> List<Vector> {
  (from, to) = (F64(spell.from) - 0.2, F64(spell.to))
  curve((spell.to - spell.from) * 2 + 1, share => mark_at(camera, trouble, mix(from, to, share)))
}

fn draw_mark(pen: Pen, camera: Camera, trouble: Trouble, spell: Spell) {
  points = mark_line(camera, trouble, spell)
  width = (camera.width(mouth_at(F64(spell.from) - 0.2)) * 0.11).clamp(3.5, widest_mark)
  paint.line(pen, points, ink, width + 3.0)
  paint.line(pen, points, trouble.color, width)
}

fn draw_birthdays(pen: Pen, camera: Camera, years: [Year]) {
  // Each number is written where the lip was on that birthday.
  claim before paint.label(_, text, place, _, _) {
    any year in 1..=12 {
      text == "{year}"
        and identical(place, beside_rim(camera, mouth_at(F64(year * 12)), number_reach(year)))
    }
  }

  for year in years {
    place = number_patch(camera, year).center
    paint.dot(pen, place, dot_radius, ivory)
    paint.label(pen, "{year}", place, ink)
  }
}

// The years that are far enough from the axis to be numbered.
fn birthdays(camera: Camera) -> List<Year> {
  years: List<Year> = List.filled_by(last_month / 12, index => index + 1)
  years.filter(year => camera.coil.radius(mouth_at(F64(year * 12))) * camera.scale >= 40.0)
}

// What a birthday's number covers.
fn number_patch(camera: Camera, year: Int) -> Patch {
  half = number_reach(year)
  Patch { center: beside_rim(camera, mouth_at(F64(year * 12)), half), half }
}

fn number_reach(year: Int) -> Vector {
  at(if year < 10 { 4.0 } else { 7.5 }, 5.0)
}

// Where the tube is narrow, a number stands further out, so that no mark covers it.
fn beside_rim(camera: Camera, turns: F64, reach: Vector) -> Vector {
  rim = camera.spot(turns, 1.0)
  outward = (rim - camera.axis) / (rim - camera.axis).length()
  from_marks = (1.0 - track(:tipped).0) * camera.width(turns)
  rim + outward * max(reach.length() + 2.0 - from_marks, 5.0)
}

data Callout { trouble: Trouble, spell: Spell, anchor: Vector }

// Only the longest spells are named here, since there can be dozens. The report has them all.
// They're in order from left to right, and half of them go on each side.
fn callouts(camera: Camera, findings: [Finding], until: Month = last_month) -> List<Callout> {
  // Each names a spell of its own trouble, and points to the middle of that spell's mark, or of the
  // part up to `until`.
  claim every callout in result {
    findings.any(it => it.trouble == callout.trouble and it.spells.has(callout.spell))
  }

  claim every callout in result {
    middle = F64(callout.spell.from + min(callout.spell.to, until)) / 2.0
    callout.spell.from <= until
      and identical(callout.anchor, mark_at(camera, callout.trouble, middle))
  }

  var all = List<Callout>()
  for finding in findings {
    var longest =
      finding.spells.filter(spell => spell.from <= until).sorted_by(spell => spell.from - spell.to)
    longest.truncate(callouts_per_trouble)
    for spell in longest {
      anchor = mark_at(camera, finding.trouble, F64(spell.from + min(spell.to, until)) / 2.0)
      all.push(Callout { trouble: finding.trouble, spell, anchor })
    }
  }

  all.sorted_by(callout => callout.anchor.x)
}

fn column(size: Vector, members: [Callout], side: F64, writing: [Patch]) -> List<Leader> {
  reach = min(size.x / 2.0 - callout_width + 16.0, size.y * 0.72)
  between_columns = Patch { center: size / 2.0, half: at(reach, size.y / 2.0) }
  rows = members.sorted_by(it => it.anchor.y)
  List.filled_by(rows.size, row => {
    end = at(size.x / 2.0 + side * reach, (size.y - 16.0) * (F64(row) + 0.5) / F64(rows.size))

    // It leaves its words level, if there's room.
    elbow = end - at(side * 24.0, 0.0)
    goal = if writing.any(it => it.is_crossed_by([elbow, end])) { end } else { elbow }
    bend = detour(rows[row].anchor, goal, writing, between_columns)
    bends: List<Vector> = if bend is some(point) { [point, goal] } else { [goal] }
    Leader { callout: rows[row], bends, end, side }
  })
}

fn draw_callout(pen: Pen, life: Life, leader: Leader) {
  claim before paint.line(_, points, _, _) {
    points.size > 0 and identical(points[0], leader.callout.anchor)
  }

  claim before paint.label(_, text, _, _, _) {
    text == leader.callout.trouble.label
      or text == leader.callout.spell.ages()
      or (leader.callout.trouble == :cracked and text == what_cracked(life, leader.callout.spell))
  }

  Leader { callout, end, side, .. } = leader
  align: CanvasTextAlign = if side < 0.0 { :right } else { :left }
  color = callout.trouble.color
  paint.line(pen, leader.line(), color)
  paint.label(pen, callout.trouble.label, end + at(side * 8.0, -8.0), color, align)
  paint.label(pen, callout.spell.ages(), end + at(side * 8.0, 8.0), ivory, align)

  // The mark is at the lip of its age, in another chamber than the one that cracked.
  if callout.trouble == :cracked {
    paint.label(pen, what_cracked(life, callout.spell), end + at(side * 8.0, 24.0), ivory, align)
  }
}
