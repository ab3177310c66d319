// The animal that lives in the shell's last room.
import browser
import math { tau }
import ../rules/balance { head_lead }
import ../rules/coil { mouth_at }
import ./camera { Camera }
import ./paint { Pen, at, curve, ink, mix }

const skin = "#f3c9b0"

pub fn draw_animal(pen: Pen, camera: Camera, time: F64, clock: F64) {
  mouth = mouth_at(time)
  draw_body(pen, camera, camera.coil.rear_at(time), mouth)

  // The head is drawn facing right, in units of the mouth's width, from the middle of the mouth.
  neck = camera.show(camera.coil.section(mouth).across(0.5))
  pen.save()
  pen.translate(neck.x, neck.y)
  pen.rotate(-(mouth + head_lead + camera.swing) * tau)
  pen.scale(camera.width(mouth), camera.width(mouth))
  draw_face(pen)
  draw_arms(pen, clock)
  draw_hood(pen)
  draw_eye(pen)
  pen.restore()
}

fn draw_body(pen: Pen, camera: Camera, rear: F64, mouth: F64) {
  (back, front) = (camera.spot(rear, 0.5), camera.spot(mouth, 0.5))
  flesh = pen.create_linear_gradient(back.x, back.y, front.x, front.y)
  flesh.add_color_stop(0, "#a8504c")
  flesh.add_color_stop(0.35, "#dd937c")
  flesh.add_color_stop(0.72, skin)
  paint.follow(
    pen,
    curve(16, share => camera.spot(rear + 0.005, mix(0.02, 0.97, share)))
      + camera.along(rear + 0.005, mouth, 0.97)
      + camera.along(mouth, rear + 0.005, 0.02),
  )
  pen.fill_style = flesh
  pen.fill()
  for fold in 1..7 {
    points = camera.along(rear + 0.03, mouth - 0.02, F64(fold) / 7.0)
    paint.line(pen, points, "rgb(255 235 220 / 0.16)", camera.width(mouth) * 0.02)
  }
}

fn draw_arms(pen: Pen, clock: F64) {
  for arm in 0..21 {
    // Stepping by 8 shuffles the arms, so that the pale ones in front lie all across the fan.
    rank = F64(arm * 8 % 21) / 20.0
    length = 0.82 + 0.17 * (F64(arm) * 2.4).sin()
    spine = curve(14, along => {
      wave = 0.05 * (clock * 1.7 + F64(arm) * 1.3 - along * 5.0).sin()
      at(
        0.3 + length * along,
        mix(-0.38, -0.05, rank) + along * (wave + along * mix(-0.18, 0.16, rank)),
      )
    })

    top = List.filled_by(15, step => spine[step] - at(0.0, 0.036 - F64(step) * 0.0022))
    bottom = List.filled_by(15, step => spine[step] * 2.0 - top[step])
    shade = pen.create_linear_gradient(0.32, 0, 0.7, 0)
    shade.add_color_stop(0, skin)
    shade.add_color_stop(1, "hsl(21 62% {58.0 + F64(arm) * 1.6}%)")
    paint.follow(pen, top + bottom.reversed())
    pen.fill_style = shade
    pen.fill()
  }
}

fn draw_face(pen: Pen) {
  pen.begin_path()
  pen.move_to(-0.33, -0.33)
  pen.line_to(0.38, -0.46)
  pen.bezier_curve_to(0.56, -0.3, 0.58, -0.1, 0.68, 0.05)
  pen.line_to(0.42, 0.27)
  pen.quadratic_curve_to(-0.1, 0.2, -0.33, -0.33)
  pen.fill_style = skin
  pen.fill()
}

fn draw_hood(pen: Pen) {
  leather = pen.create_linear_gradient(0, -0.75, 0, -0.3)
  leather.add_color_stop(0, "#c26a3a")
  leather.add_color_stop(1, "#7a3420")
  pen.begin_path()
  pen.move_to(-0.33, -0.32)
  pen.bezier_curve_to(-0.12, -0.5, -0.16, -0.74, 0.06, -0.74)
  pen.bezier_curve_to(0.3, -0.74, 0.62, -0.6, 0.82, -0.42)
  pen.bezier_curve_to(0.5, -0.3, 0.3, -0.4, 0.14, -0.36)
  pen.quadratic_curve_to(-0.1, -0.2, -0.33, -0.32)
  pen.fill_style = leather
  pen.fill()

  pen.save()
  pen.clip()
  for freckle in 0..80 {
    place = at((F64(freckle) * 0.618).floor_mod(1.0) * 1.15 - 0.33, -0.76 + F64(freckle) * 0.006)
    paint.dot(pen, place, 0.011 + 0.005 * F64(freckle).sin(), "rgb(255 240 220 / 0.75)")
  }

  pen.restore()
}

// A nautilus's eye has no lens, only a pinhole with a groove below it.
fn draw_eye(pen: Pen) {
  center = at(0.17, -0.25)
  paint.dot(pen, center, 0.125, "#c98b6e")
  paint.dot(pen, center, 0.108, "#fbeedd")
  paint.dot(pen, center, 0.07, "#dcc3a5")
  paint.line(pen, [center, center + at(0.0, 0.1)], "#8a6248", 0.012)
  paint.dot(pen, center, 0.034, ink)
}
