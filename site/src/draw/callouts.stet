// The words at each side of the cutaway that name its longest spells, and the lines to their marks.
import browser
import ../rules/age { Month, last_month }
import ../rules/life { Life }
import ../rules/report { Finding, what_cracked }
import ../rules/trouble { Spell, Trouble }
import ../rules/vector { Vector }
import ./camera { Camera }
import ./clearance { Patch, detour }
import ./framing { Framing, callout_width }
import ./marks { mark_at }
import ./paint { Pen, at, ivory }

const callouts_per_trouble = 3

pub data Callout { trouble: Trouble, spell: Spell, anchor: Vector }

// A callout's line goes from its anchor by way of `bends` to `end`, and its words are on one side.
pub data Leader { callout: Callout, bends: List<Vector>, end: Vector, side: F64 }

pub fn Leader.line(self) -> List<Vector> { [@callout.anchor] + @bends + [@end] }

// Half of the callouts go on each side, and their lines go round the `writing`.
pub fn place_callouts(framing: Framing, findings: [Finding], writing: [Patch]) -> List<Leader> {
  all = callouts(framing.camera, findings, until: framing.last_age())
  column(framing.size, all[..all.size / 2], -1.0, writing)
    + column(framing.size, all[all.size / 2..], 1.0, writing)
}

// Only the longest spells are named here, since there can be dozens. The report has them all.
// They're in order from left to right.
fn callouts(camera: Camera, findings: [Finding], until: Month = last_month) -> List<Callout> {
  // Each names a spell of its own trouble, and points to the middle of that spell's mark, or of the
  // part up to `until`.
  claim every callout in result {
    findings.any(it => it.trouble == callout.trouble and it.spells.has(callout.spell))
  }

  claim every callout in result {
    middle = F64(callout.spell.from + min(callout.spell.to, until)) / 2.0
    callout.spell.from <= until
      and identical(callout.anchor, mark_at(camera, callout.trouble, middle))
  }

  var all = List<Callout>()
  for finding in findings {
    var longest =
      finding.spells.filter(spell => spell.from <= until).sorted_by(spell => spell.from - spell.to)
    longest.truncate(callouts_per_trouble)
    for spell in longest {
      anchor = mark_at(camera, finding.trouble, F64(spell.from + min(spell.to, until)) / 2.0)
      all.push(Callout { trouble: finding.trouble, spell, anchor })
    }
  }

  all.sorted_by(callout => callout.anchor.x)
}

fn column(size: Vector, members: [Callout], side: F64, writing: [Patch]) -> List<Leader> {
  reach = min(size.x / 2.0 - callout_width + 16.0, size.y * 0.72)
  between_columns = Patch { center: size / 2.0, half: at(reach, size.y / 2.0) }
  rows = members.sorted_by(it => it.anchor.y)
  List.filled_by(rows.size, row => {
    end = at(size.x / 2.0 + side * reach, (size.y - 16.0) * (F64(row) + 0.5) / F64(rows.size))

    // It leaves its words level, if there's room.
    elbow = end - at(side * 24.0, 0.0)
    goal = if writing.any(it => it.is_crossed_by([elbow, end])) { end } else { elbow }
    bend = detour(rows[row].anchor, goal, writing, between_columns)
    bends: List<Vector> = if bend is some(point) { [point, goal] } else { [goal] }
    Leader { callout: rows[row], bends, end, side }
  })
}

pub fn draw_callout(pen: Pen, life: Life, leader: Leader) {
  claim before paint.line(_, points, _, _) {
    points.size > 0 and identical(points[0], leader.callout.anchor)
  }

  claim before paint.label(_, text, _, _, _) {
    text == leader.callout.trouble.label
      or text == leader.callout.spell.ages()
      or (leader.callout.trouble == :cracked and text == what_cracked(life, leader.callout.spell))
  }

  Leader { callout, end, side, .. } = leader
  align: CanvasTextAlign = if side < 0.0 { :right } else { :left }
  color = callout.trouble.color
  paint.line(pen, leader.line(), color)
  paint.label(pen, callout.trouble.label, end + at(side * 8.0, -8.0), color, align)
  paint.label(pen, callout.spell.ages(), end + at(side * 8.0, 8.0), ivory, align)

  // The mark is at the lip of its age, in another chamber than the one that cracked.
  if callout.trouble == :cracked {
    paint.label(pen, what_cracked(life, callout.spell), end + at(side * 8.0, 24.0), ivory, align)
  }
}
