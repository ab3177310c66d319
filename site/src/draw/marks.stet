// The marks of a life's troubles on its cutaway. A shell grows at its lip, so each stretch of its
// rim belongs to one age, and that's where the troubles of that age are marked.
import browser
import ../rules/coil { mouth_at }
import ../rules/report { Finding }
import ../rules/trouble { Spell, Trouble }
import ../rules/vector { Vector }
import ./camera { Camera }
import ./paint { Pen, curve, ink, mark_overhang, mix }

// In pixels. That's room for the thinnest mark and its outline.
const least_track_gap = 5.0
pub const widest_mark = 7.0

// Each trouble has its own track, so that none hides another. This gives how far across the tube it
// is, and how many tracks lie outside it.
table track(trouble: Trouble) -> (F64, F64) {
  :tipped  => (0.88, 0.0)
  :sank    => (0.74, 1.0)
  :cracked => (0.58, 2.0)
}

// Where a trouble at an age, in months, is marked. If the tube is too narrow for the tracks, they
// spread toward the axis, but stop short of it.
pub fn mark_at(camera: Camera, trouble: Trouble, age: F64) -> Vector {
  (turns, (share, outside)) = (mouth_at(age), track(trouble))
  arm = camera.spot(turns, share) - camera.axis
  room = (track(:tipped).0 - share) * camera.width(turns)
  shortfall = max(outside * least_track_gap - room, 0.0)
  distance = max(arm.length() - shortfall, (3.0 - outside) * least_track_gap)
  camera.axis + arm * (distance / arm.length())
}

// How many pixels lie between the outermost track and the rim.
pub fn gap_to_rim(camera: Camera, turns: F64) -> F64 {
  (1.0 - track(:tipped).0) * camera.width(turns)
}

// A mark overhangs only at its start, since the last month's lip is the end of the shell.
pub fn mark_line(camera: Camera, trouble: Trouble, spell: Spell) -> List<Vector> {
  (from, to) = (F64(spell.from) - mark_overhang, F64(spell.to))
  curve((spell.to - spell.from) * 2 + 1, share => mark_at(camera, trouble, mix(from, to, share)))
}

pub fn draw_marks(pen: Pen, camera: Camera, findings: [Finding]) {
  for finding in findings {
    for spell in finding.spells { draw_mark(pen, camera, finding.trouble, spell) }
  }
}

fn draw_mark(pen: Pen, camera: Camera, trouble: Trouble, spell: Spell) {
  points = mark_line(camera, trouble, spell)
  width = (camera.width(mouth_at(F64(spell.from) - mark_overhang)) * 0.11).clamp(3.5, widest_mark)
  paint.line(pen, points, ink, width + 3.0)
  paint.line(pen, points, trouble.color, width)
}
