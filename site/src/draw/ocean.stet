// The water behind the shell. `clock` is in seconds, and keeps things drifting.
import browser
import ../rules/vector { Vector, polar }
import ./paint { Pen, at, curve, food_color, mix }

pub fn draw_ocean(pen: Pen, size: Vector, depth: F64, clock: F64) {
  light = (-depth / 320.0).exp()
  water = pen.create_linear_gradient(0, 0, 0, size.y)
  water.add_color_stop(0, "hsl({mix(222.0, 190.0, light)} 72% {mix(9.0, 34.0, light)}%)")
  water.add_color_stop(1, "hsl({mix(228.0, 208.0, light)} 72% {mix(4.0, 14.0, light)}%)")
  pen.fill_style = water
  pen.fill_rect(0, 0, size.x, size.y)
  draw_sunbeams(pen, size, light, clock)
  draw_snow(pen, size, depth, clock)
}

fn draw_sunbeams(pen: Pen, size: Vector, light: F64, clock: F64) {
  glow = pen.create_linear_gradient(0, 0, 0, size.y)
  glow.add_color_stop(0, "rgb(210 250 255 / {light * 0.1})")
  glow.add_color_stop(0.9, "rgb(210 250 255 / 0)")
  pen.fill_style = glow
  for beam in 0..8 {
    x = size.x * scatter(beam, 1) + 24.0 * (clock * 0.25 + F64(beam)).sin()
    (width, slant) = (20.0 + 50.0 * scatter(beam, 2), size.y * 0.3)
    paint.follow(pen, [
      at(x, 0.0),
      at(x + width, 0.0),
      at(x - slant + width * 2.5, size.y),
      at(x - slant, size.y),
    ])
    pen.fill()
  }
}

// Marine snow streams upward as the animal goes down, and the nearer flakes go faster.
fn draw_snow(pen: Pen, size: Vector, depth: F64, clock: F64) {
  for flake in 0..70 {
    nearness = 0.3 + scatter(flake, 3)
    x = (scatter(flake, 4) - clock * 0.008 * nearness).floor_mod(1.0)
    y = (scatter(flake, 5) + (clock * 0.006 - depth * 0.006) * nearness).floor_mod(1.0)
    paint.dot(
      pen,
      at(x * size.x, y * size.y),
      nearness * 1.3,
      "rgb(220 240 255 / {nearness * 0.25})",
    )
  }
}

// A number from 0 to 1 that looks random, but is the same in every frame.
fn scatter(index: Int, stream: Int) -> F64 {
  ((F64(index) * 12.9898 + F64(stream) * 78.233).sin() * 43758.5453).floor_mod(1.0)
}

// The sea floor rises into view as a sinking animal nears it. `clearance` is in meters.
pub fn draw_floor(pen: Pen, size: Vector, clearance: F64) {
  top = size.y * (0.84 + clearance / 600.0)
  ridge = curve(
    40,
    share => at(share * size.x, top + 9.0 * (share * 11.0).sin() + 4.0 * (share * 29.0).sin()),
  )
  paint.shape(pen, ridge + [at(size.x, size.y * 2.0), at(0.0, size.y * 2.0)], "#1d2730")
}

pub fn draw_shrimp(pen: Pen, center: Vector, size: F64, clock: F64) {
  curl = 0.42 + 0.05 * (clock * 4.0).sin()
  spine = curve(9, share => center + at(0.0, size * 0.4) + polar(size * 0.8, 0.58 + share * curl))
  for step, joint in spine {
    paint.dot(pen, joint, size * (0.32 - F64(step) * 0.024), food_color)
    if step < 6 {
      paint.line(
        pen,
        [joint, joint + polar(size * 0.7, 0.22 + 0.04 * (clock * 9.0 + F64(step)).sin())],
        food_color,
      )
    }
  }

  for turns in [0.52, 0.6] {
    paint.line(pen, [spine[0], spine[0] + polar(size * 1.1, turns)], food_color)
  }

  paint.dot(pen, spine[0], size * 0.09, paint.ink)
}
