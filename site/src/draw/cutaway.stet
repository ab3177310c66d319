// The finished shell. A shell grows at its lip, so each stretch of its rim belongs to one age, and
// that's where the troubles of that age are marked.
import browser
import ../rules/age { last_month }
import ../rules/coil { Coil, adult_turns, mouth_at }
import ../rules/life { Life }
import ../rules/report { Finding, Spell, Trouble, what_cracked }
import ../rules/shell { Chamber }
import ../rules/vector { Vector }
import ./camera { Camera }
import ./paint { Pen, at, curve, ink, ivory, mix }
import ./shell_picture { draw_safe_depths, draw_shell }

const callouts_per_trouble = 3
const callout_width = 170.0

// In pixels. That's room for a birthday's dot on the rim.
const rim_margin = 22.0

// In pixels. That's room for the thinnest mark and its outline.
const least_track_gap = 5.0

// Each trouble has its own track, so that none hides another. This gives how far across the tube it
// is, and how many tracks lie outside it.
table track(trouble: Trouble) -> (F64, F64) {
  :tipped  => (0.88, 0.0)
  :sank    => (0.74, 1.0)
  :cracked => (0.58, 2.0)
}

// Where a trouble at an age, in months, is marked. If the tube is too narrow for the tracks, they
// spread toward the axis, but stop short of it.
fn mark_at(camera: Camera, trouble: Trouble, age: F64) -> Vector {
  (turns, (share, outside)) = (mouth_at(age), track(trouble))
  arm = camera.spot(turns, share) - camera.axis
  room = (track(:tipped).0 - share) * camera.width(turns)
  shortfall = max(outside * least_track_gap - room, 0.0)
  distance = max(arm.length() - shortfall, (3.0 - outside) * least_track_gap)
  camera.axis + arm * (distance / arm.length())
}

pub fn cutaway_camera(coil: Coil, size: Vector) -> Camera {
  Camera.portrait(coil, size, at(if has_callouts(size) { callout_width } else { rim_margin }, rim_margin))
}

fn has_callouts(size: Vector) -> Bool { size.x >= 680.0 }

pub fn draw_cutaway(pen: Pen, size: Vector, life: Life, findings: [Finding]) {
  claim before draw_shell(_, _, drawn, _, _) {
    every chamber in drawn { chamber.crack is none or chamber.gas == 0.0 }
  }

  camera = cutaway_camera(life.plan.coil, size)
  chambers = life.at(last_month).shell.chambers.map(flood_if_cracked)
  draw_backdrop(pen, size)
  draw_shell(pen, camera, chambers, adult_turns)
  if has_callouts(size) { draw_callouts(pen, size, life, callouts(camera, findings)) }
  draw_birthdays(pen, camera)
  for finding in findings {
    for spell in finding.spells { draw_mark(pen, camera, finding.trouble, spell) }
  }

  draw_safe_depths(pen, camera, chambers, across: 0.42)
}

// A chamber that cracked in the last month has had no time to fill.
fn flood_if_cracked(chamber: Chamber) -> Chamber {
  if chamber.crack is none { chamber } else { Chamber { ..chamber, gas: 0.0 } }
}

fn draw_backdrop(pen: Pen, size: Vector) {
  middle = size / 2.0
  glow = pen.create_radial_gradient(middle.x, middle.y, 0, middle.x, middle.y, middle.length())
  glow.add_color_stop(0, "#1b3c4e")
  glow.add_color_stop(1, "#06141f")
  pen.fill_style = glow
  pen.fill_rect(0, 0, size.x, size.y)
}

fn draw_mark(pen: Pen, camera: Camera, trouble: Trouble, spell: Spell) {
  (from, to) = (F64(spell.from) - 0.2, F64(spell.to))
  points =
    curve((spell.to - spell.from) * 2 + 1, share => mark_at(camera, trouble, mix(from, to, share)))
  width = (camera.width(mouth_at(from)) * 0.11).clamp(3.5, 7.0)
  paint.line(pen, points, ink, width + 3.0)
  paint.line(pen, points, trouble.color, width)
}

fn draw_birthdays(pen: Pen, camera: Camera) {
  // Each number is written where the lip was on that birthday.
  claim before paint.label(_, text, place, _, _) {
    any year in 1..=12 {
      text == "{year}" and identical(place, beside_rim(camera, mouth_at(F64(year * 12))))
    }
  }

  for year in 1..=last_month / 12 {
    turns = mouth_at(F64(year * 12))
    if camera.coil.radius(turns) * camera.scale < 40.0 { continue }
    place = beside_rim(camera, turns)
    paint.dot(pen, place, 10.0, ivory)
    paint.label(pen, "{year}", place, ink)
  }
}

fn beside_rim(camera: Camera, turns: F64) -> Vector {
  rim = camera.spot(turns, 1.0)
  outward = (rim - camera.axis) / (rim - camera.axis).length()
  rim + outward * 5.0
}

data Callout { trouble: Trouble, spell: Spell, anchor: Vector }

// Only the longest spells are named here, since there can be dozens. The report lists them all.
fn callouts(camera: Camera, findings: [Finding]) -> List<Callout> {
  // Each names a spell of its own trouble, and points to the middle of that spell's mark.
  claim every callout in result {
    findings.any(it => it.trouble == callout.trouble and it.spells.has(callout.spell))
  }

  claim every callout in result {
    middle = F64(callout.spell.from + callout.spell.to) / 2.0
    identical(callout.anchor, mark_at(camera, callout.trouble, middle))
  }

  var all = List<Callout>()
  for finding in findings {
    var longest = finding.spells.sorted_by(spell => spell.from - spell.to)
    longest.truncate(callouts_per_trouble)
    for spell in longest {
      anchor = mark_at(camera, finding.trouble, F64(spell.from + spell.to) / 2.0)
      all.push(Callout { trouble: finding.trouble, spell, anchor })
    }
  }

  all.sorted_by(callout => callout.anchor.x)
}

// Takes the callouts in order from left to right, and puts half of them on each side.
fn draw_callouts(pen: Pen, size: Vector, life: Life, all: [Callout]) {
  draw_column(pen, size, life, all[..all.size / 2], -1.0)
  draw_column(pen, size, life, all[all.size / 2..], 1.0)
}

fn draw_column(pen: Pen, size: Vector, life: Life, column: [Callout], side: F64) {
  x = size.x / 2.0 + side * min(size.x / 2.0 - callout_width + 16.0, size.y * 0.72)
  for row, callout in column.sorted_by(it => it.anchor.y) {
    end = at(x, (size.y - 16.0) * (F64(row) + 0.5) / F64(column.size))
    draw_callout(pen, life, callout, end, side)
  }
}

fn draw_callout(pen: Pen, life: Life, callout: Callout, end: Vector, side: F64) {
  claim before paint.line(_, points, _, _) {
    points.size > 0 and identical(points[0], callout.anchor)
  }

  claim before paint.label(_, text, _, _, _) {
    text == callout.trouble.label
      or text == callout.spell.ages()
      or (callout.trouble == :cracked and text == what_cracked(life, callout.spell))
  }

  align: CanvasTextAlign = if side < 0.0 { :right } else { :left }
  color = callout.trouble.color
  leader = [callout.anchor, end - at(side * 24.0, 0.0), end]
  paint.line(pen, leader, color)
  paint.label(pen, callout.trouble.label, end + at(side * 8.0, -8.0), color, align)
  paint.label(pen, callout.spell.ages(), end + at(side * 8.0, 8.0), ivory, align)

  // The mark is at the lip of its age, in another chamber than the one that cracked.
  if callout.trouble == :cracked {
    paint.label(pen, what_cracked(life, callout.spell), end + at(side * 8.0, 24.0), ivory, align)
  }
}
