// A shell that's been cut in half, to show its chambers.
import browser
import ../rules/shell { Chamber, Room }
import ../rules/trouble { Trouble }
import ./camera { Camera }
import ./clearance { Patch }
import ./paint { Pen, curve, ink, ivory, mix }

const water_color = "#1f7f9c"
const flood_color = "#5a2a44"

// A living shell has water between its newest wall and `rear`, the back of the body.
pub fn draw_shell(pen: Pen, camera: Camera, chambers: [Chamber], mouth: F64, rear: F64? = none) {
  sealed_to = chambers.last()?.room.to else 0.0
  draw_pearl(pen, camera, sealed_to, mouth)
  if rear is some(back) {
    paint.shape(pen, camera.outline(sealed_to, back + 0.006), water_color)
  }

  for chamber in chambers {
    draw_pearl(pen, camera, chamber.room.from, chamber.room.to)
    if chamber.gas < 1.0 { draw_water(pen, camera, chamber) }
  }

  // This is the siphuncle, the living thread through which the chambers are drained.
  paint.line(pen, camera.along(0.3, sealed_to, 0.5), "rgb(110 52 30 / 0.4)", 1.2)
  for chamber in chambers {
    draw_wall(pen, camera, chamber.room, ivory)
    if chamber.crack is not none { draw_crack(pen, camera, chamber.room) }
  }

  draw_casing(pen, camera, mouth)
}

// The hollow inside of a room. Its sheen shifts along the coil, as mother-of-pearl's does.
fn draw_pearl(pen: Pen, camera: Camera, from: F64, to: F64) {
  center = camera.spot(mix(from, to, 0.65), 0.6)
  reach =
    max((camera.spot(from, 0.0) - center).length(), (camera.spot(from, 1.0) - center).length())
  sheen = pen.create_radial_gradient(center.x, center.y, 0, center.x, center.y, reach)
  sheen.add_color_stop(0, "hsl({(to * 420.0).floor_mod(360.0)} 38% 87%)")
  sheen.add_color_stop(0.45, "#e2c39c")
  sheen.add_color_stop(1, "#96603c")
  paint.follow(pen, camera.outline(from, to))
  pen.fill_style = sheen
  pen.fill()

  pen.save()
  pen.clip()
  pen.stroke_style = "rgb(80 40 20 / 0.1)"
  for share in [0.06, 0.11, 0.18] {
    pen.line_width = reach * share
    pen.stroke()
  }

  pen.restore()
}

// The water lies level, however the shell is turned.
fn draw_water(pen: Pen, camera: Camera, chamber: Chamber) {
  outline = camera.outline(chamber.room.from, chamber.room.to)
  heights = outline.map(point => point.y)
  surface = mix(heights.min() else 0.0, heights.max() else 0.0, chamber.gas)
  under_water = outline.map(point => paint.at(point.x, max(point.y, surface)))
  paint.shape(pen, under_water, if chamber.crack is none { water_color } else { flood_color })
}

pub fn draw_wall(pen: Pen, camera: Camera, room: Room, color: Str) {
  thickness = camera.width(room.to) * F64(room.wall.thickness) / 1000.0
  paint.line(pen, camera.wall(room.to), color, 0.6 + thickness * 1.4)
}

fn draw_crack(pen: Pen, camera: Camera, room: Room) {
  zigzag = [0.9, 0.4, 0.7, 0.3, 0.65, 0.35, 0.55]
  points =
    List.filled_by(7, step => camera.spot(mix(room.from, room.to, zigzag[step]), F64(step) / 6.0))
  paint.line(pen, points, Trouble.cracked.color, (camera.width(room.to) / 30.0).clamp(1.0, 2.5))
}

fn draw_casing(pen: Pen, camera: Camera, mouth: F64) {
  band(pen, camera, 0.0, mouth, -0.018, 0.012, ivory)
  band(pen, camera, 0.0, mouth, 0.985, 1.045, ivory)

  // The tiger stripes show along the cut edge, and stop short of an adult's white lip.
  for stripe in 30..116 {
    from = F64(stripe) / 36.0
    if from + 0.014 < mouth {
      band(pen, camera, from, from + 0.014, 1.016, 1.047, "#b5502a")
    }
  }
}

fn band(pen: Pen, camera: Camera, from: F64, to: F64, inner: F64, outer: F64, color: Str) {
  paint.shape(pen, camera.along(from, to, inner) + camera.along(to, from, outer), color)
}

// Writes each wall's safe depth in the chamber behind it, if there's room.
pub fn draw_safe_depths(pen: Pen, camera: Camera, chambers: [Chamber], across: F64 = 0.6) {
  claim before paint.label(_, text, place, _, _) {
    any chamber in chambers {
      text == "{chamber.room.wall.safe_depth()} m"
        and identical(place, camera.spot(mix(chamber.room.from, chamber.room.to, 0.5), across))
    }
  }

  for chamber in chambers {
    patch = depth_patch(camera, chamber.room, across) else continue

    // Ink shows on both pearl and clear water, wherever the line between them falls.
    is_flooded = chamber.crack is not none and chamber.gas == 0.0
    if is_flooded {
      // This covers the crack, which would run through the words.
      half = paint.at(patch.half.x - 4.0, 0.0)
      paint.line(pen, [patch.center - half, patch.center + half], flood_color, 14.0)
    }

    paint.label(
      pen,
      "{chamber.room.wall.safe_depth()} m",
      patch.center,
      if is_flooded { ivory } else { ink },
    )
  }
}

// What a room's safe depth would cover, if the room is large enough to have it written in.
pub fn depth_patch(camera: Camera, room: Room, across: F64) -> Patch? {
  length = (camera.spot(room.to, across) - camera.spot(room.from, across)).length()
  if length < 40.0 or camera.width(room.from) < 52.0 { return none }
  Patch {
    center: camera.spot(mix(room.from, room.to, 0.5), across),
    half: paint.at(if room.wall.safe_depth() < 1000 { 17.0 } else { 20.5 }, 6.0),
  }
}
