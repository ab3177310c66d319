// The water behind the shell. `clock` is in seconds, and keeps things drifting.
import browser
import ../rules/vector { Vector }
import ./paint { Pen, at, mix }

pub fn draw_ocean(pen: Pen, size: Vector, depth: F64, clock: F64) {
  light = (-depth / 320.0).exp()
  water = pen.create_linear_gradient(0, 0, 0, size.y)
  water.add_color_stop(0, "hsl({mix(222.0, 190.0, light)} 72% {mix(9.0, 34.0, light)}%)")
  water.add_color_stop(1, "hsl({mix(228.0, 208.0, light)} 72% {mix(4.0, 14.0, light)}%)")
  pen.fill_style = water
  pen.fill_rect(0, 0, size.x, size.y)
  draw_sunbeams(pen, size, light, clock)
  draw_snow(pen, size, depth, clock)
}

fn draw_sunbeams(pen: Pen, size: Vector, light: F64, clock: F64) {
  glow = pen.create_linear_gradient(0, 0, 0, size.y)
  glow.add_color_stop(0, "rgb(210 250 255 / {light * 0.1})")
  glow.add_color_stop(0.9, "rgb(210 250 255 / 0)")
  pen.fill_style = glow
  for beam in 0..8 {
    x = size.x * scatter(beam, 1) + 24.0 * (clock * 0.25 + F64(beam)).sin()
    (width, slant) = (20.0 + 50.0 * scatter(beam, 2), size.y * 0.3)
    paint.follow(pen, [
      at(x, 0.0),
      at(x + width, 0.0),
      at(x - slant + width * 2.5, size.y),
      at(x - slant, size.y),
    ])
    pen.fill()
  }
}

// Marine snow streams upward as the animal goes down, and the nearer flakes go faster.
fn draw_snow(pen: Pen, size: Vector, depth: F64, clock: F64) {
  for flake in 0..70 {
    nearness = 0.3 + scatter(flake, 3)
    x = (scatter(flake, 4) - clock * 0.008 * nearness).floor_mod(1.0)
    y = (scatter(flake, 5) + (clock * 0.006 - depth * 0.006) * nearness).floor_mod(1.0)
    paint.dot(
      pen,
      at(x * size.x, y * size.y),
      nearness * 1.3,
      "rgb(220 240 255 / {nearness * 0.25})",
    )
  }
}

// A number from 0 to 1 that looks random, but is the same in every frame.
fn scatter(index: Int, stream: Int) -> F64 {
  ((F64(index) * 12.9898 + F64(stream) * 78.233).sin() * 43758.5453).floor_mod(1.0)
}
