// Where the cutaway writes each chamber's safe depth.
import ../rules/shell { Chamber }
import ../rules/vector { Vector }
import ./camera { Camera }
import ./clearance { Patch }
import ./marks { widest_mark }
import ./shell_picture { depth_patch }

// A chamber's safe depth, which is written a share of the way across the tube.
pub data Depth { chamber: Chamber, across: F64, patch: Patch }

// Each takes the first place that's clear of the dots, the marks' lines and the depths before it.
pub fn place_depths(
  camera: Camera,
  chambers: [Chamber],
  dots: [Patch],
  marks: [List<Vector>],
) -> List<Depth> {
  var depths = List<Depth>()
  for chamber in chambers {
    for across in [0.42, 0.34, 0.5, 0.26] {
      patch = depth_patch(camera, chamber.room, across) else break
      if dots.any(dot => dot.overlaps(patch)) or depths.any(it => it.patch.overlaps(patch)) {
        continue
      }

      if marks.any(mark => patch.grown(widest_mark / 2.0 + 1.5).is_crossed_by(mark)) { continue }
      depths.push(Depth { chamber, across, patch })
      break
    }
  }

  depths
}
