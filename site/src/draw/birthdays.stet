// The numbered dots on the cutaway's rim, which show where the lip was on each birthday.
import browser
import ../rules/age { last_month }
import ../rules/coil { mouth_at }
import ../rules/vector { Vector }
import ./camera { Camera }
import ./clearance { Patch }
import ./marks { gap_to_rim }
import ./paint { Pen, at, ink, ivory }

pub const dot_radius = 10.0

pub type Year = Int where 1 <= it <= 12

// The years that are far enough from the axis to be numbered.
pub fn numbered_years(camera: Camera) -> List<Year> {
  years: List<Year> = List.filled_by(last_month / 12, index => index + 1)
  years.filter(year => camera.coil.radius(mouth_at(F64(year * 12))) * camera.scale >= 40.0)
}

// What a birthday's number covers.
pub fn number_patch(camera: Camera, year: Int) -> Patch {
  half = number_reach(year)
  Patch { center: beside_rim(camera, mouth_at(F64(year * 12)), half), half }
}

fn number_reach(year: Int) -> Vector {
  at(if year < 10 { 4.0 } else { 7.5 }, 5.0)
}

// Where the tube is narrow, a number stands further out, so that no mark covers it.
fn beside_rim(camera: Camera, turns: F64, reach: Vector) -> Vector {
  rim = camera.spot(turns, 1.0)
  outward = (rim - camera.axis) / (rim - camera.axis).length()
  rim + outward * max(reach.length() + 2.0 - gap_to_rim(camera, turns), 5.0)
}

pub fn draw_birthdays(pen: Pen, camera: Camera, years: [Year]) {
  // Each number is written where the lip was on that birthday.
  claim before paint.label(_, text, place, _, _) {
    any year in 1..=12 {
      text == "{year}"
        and identical(place, beside_rim(camera, mouth_at(F64(year * 12)), number_reach(year)))
    }
  }

  for year in years {
    place = number_patch(camera, year).center
    paint.dot(pen, place, dot_radius, ivory)
    paint.label(pen, "{year}", place, ink)
  }
}
