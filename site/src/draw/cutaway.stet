// The finished shell, with its marks, birthdays, depths and callouts. Each of those has a file of
// its own, and this keeps them out of each other's way.
import browser
import ../rules/age { last_month }
import ../rules/coil { adult_turns }
import ../rules/life { Life }
import ../rules/report { Finding }
import ../rules/shell { Chamber }
import ./birthdays { Year, dot_radius, draw_birthdays, number_patch, numbered_years }
import ./callouts { Leader, draw_callout, place_callouts }
import ./clearance { Patch }
import ./depths { Depth, place_depths }
import ./framing { Framing, draw_backdrop, has_callouts }
import ./marks { draw_marks, mark_line }
import ./paint { Pen, at }
import ./shell_picture { draw_safe_depths, draw_shell }

pub fn draw_cutaway(pen: Pen, framing: Framing, life: Life, findings: [Finding]) {
  claim before draw_shell(_, _, drawn, _, _) {
    every chamber in drawn { chamber.crack is none or chamber.gas == 0.0 }
  }

  camera = framing.camera
  chambers = life.at(last_month).shell.chambers.map(flood_if_cracked)
  draw_backdrop(pen, framing)
  framing.clipped(pen, () => draw_shell(pen, camera, chambers, adult_turns))

  layout = lay_out(framing, chambers, findings)
  for leader in layout.leaders { draw_callout(pen, life, leader) }
  draw_birthdays(pen, camera, layout.years)
  framing.clipped(pen, () => draw_marks(pen, camera, findings))
  for depth in layout.depths {
    draw_safe_depths(pen, camera, [depth.chamber], across: depth.across)
  }
}

// A chamber that cracked in the last month has had no time to fill.
fn flood_if_cracked(chamber: Chamber) -> Chamber {
  if chamber.crack is none { chamber } else { Chamber { ..chamber, gas: 0.0 } }
}

data Layout { years: List<Year>, depths: List<Depth>, leaders: List<Leader> }

// The depths keep clear of the marks and the birthdays, and the callouts' lines go round them all.
fn lay_out(framing: Framing, chambers: [Chamber], findings: [Finding]) -> Layout {
  Framing { size, camera, .. } = framing
  years = numbered_years(camera)
    .filter(year => framing.shows(number_patch(camera, year).center, dot_radius))
  numbers = years.map(year => number_patch(camera, year))
  dots = numbers.map(it => Patch { ..it, half: at(dot_radius, dot_radius) })
  marks = findings.flat_map(it => it.spells.map(spell => mark_line(camera, it.trouble, spell)))
  depths = place_depths(camera, chambers, dots, marks)
    .filter(it => framing.shows(it.patch.center, it.patch.half.length()))
  if not has_callouts(size) { return Layout { years, depths, leaders: [] } }

  // A line that starts under a birthday's dot should still keep away from its number.
  writing = numbers + dots.map(dot => dot.grown(2.0)) + depths.map(it => it.patch.grown(3.0))
  leaders = place_callouts(framing, findings, writing)

  // On the rare occasion that a line has no way round some writing, the writing is left out.
  lines = leaders.map(leader => leader.line())
  Layout {
    years: years.filter(
      year => not lines.any(line => number_patch(camera, year).is_crossed_by(line))
    ),
    depths: depths.filter(it => not lines.any(line => it.patch.is_crossed_by(line))),
    leaders,
  }
}
