// The living animal at one moment, hanging at its resting tilt.
import browser
import ../rules/age { first_month, last_month, nearest_month }
import ../rules/balance { Balance, head_lead }
import ../rules/coil { Coil, mouth_at }
import ../rules/life { Life, Snapshot }
import ../rules/sea { arm_reach }
import ../rules/shell { Chamber }
import ../rules/trouble { Trouble }
import ../rules/vector { Vector, polar }
import ./animal { draw_animal }
import ./camera { Camera }
import ./ocean { draw_floor, draw_ocean, draw_shrimp }
import ./paint { Pen, at, curve, highlight, ink, ivory, mist, mix }
import ./shell_picture { draw_shell }

pub fn draw_life(pen: Pen, size: Vector, life: Life, time: F64, clock: F64) {
  now = life.at(nearest_month(time.floor()))
  Glide { depth, balance, chambers } = glide(life, time)
  camera = follow(life.plan.coil, size, time, balance.swing())

  draw_ocean(pen, size, depth, clock)
  draw_floor(pen, size, F64(life.sea.floor_depth(now.month)) - depth)
  draw_shell(pen, camera, chambers, mouth_at(time), rear: camera.coil.rear_at(time))
  if time >= 0.0 and not now.is_sinking() { draw_food(pen, camera, now, time, clock) }
  draw_animal(pen, camera, time, clock)
  if time < 0.0 {
    draw_egg(pen, focus(size), camera.coil.radius(mouth_at(time)) * camera.scale, time)
  } else {
    draw_forces(pen, camera.show(balance.weight_center), camera.show(balance.lift_center))
    draw_shocks(pen, camera, now.shell.chambers, time)
  }

  draw_ruler(pen, size, camera.scale)
}

fn focus(size: Vector) -> Vector { at(size.x * 0.44, size.y * 0.52) }

// The view pulls back as the shell grows, but a little more slowly, so that the growth shows.
fn follow(coil: Coil, size: Vector, time: F64, swing: F64) -> Camera {
  radius = coil.radius(mouth_at(time))
  grown = (time - F64(first_month)) / F64(last_month - first_month)
  scale = min(size.x / 2.7, size.y / 1.95) * mix(0.55, 1.0, grown) / radius
  camera = Camera { coil, axis: Vector {}, scale, swing }
  Camera { ..camera, axis: focus(size) - camera.show(polar(radius * 0.3, mouth_at(time))) }
}

data Glide { depth: F64, balance: Balance, chambers: List<Chamber> }

// The rules go a month at a time, and this glides from each month to the next.
fn glide(life: Life, time: F64) -> Glide {
  now = life.at(nearest_month(time.floor()))
  next = life.at(nearest_month(time.ceil()))
  share = time - time.floor()
  Glide {
    depth: mix(F64(now.depth), F64(next.depth), share),
    balance: blend_balances(now.balance, next.balance, share),
    chambers: blend_chambers(now, next, share),
  }
}

fn blend_balances(now: Balance, next: Balance, share: F64) -> Balance {
  claim nears(now.weight_center.x, next.weight_center.x, share, result.weight_center.x)
    and nears(now.weight_center.y, next.weight_center.y, share, result.weight_center.y)
  claim nears(now.lift_center.x, next.lift_center.x, share, result.lift_center.x)
    and nears(now.lift_center.y, next.lift_center.y, share, result.lift_center.y)

  now + (next - now) * share
}

// Whether `reached` has just the rest of the way left to go. Rounding grows with the numbers, so
// this is about places within a meter of the axis, which is eight times as far as any shell
// reaches.
spec fn nears(from: F64, to: F64, share: F64, reached: F64) -> Bool {
  if from.abs() <= 1000.0 and to.abs() <= 1000.0 and 0.0 <= share <= 1.0 {
    ((to - reached) - (to - from) * (1.0 - share)).abs() <= 1e-9
  }
}

fn blend_chambers(now: Snapshot, next: Snapshot, share: F64) -> List<Chamber> {
  // Only the gas glides, so no wall or crack shows before its month.
  claim result.size == now.shell.chambers.size
  claim every index, chamber in now.shell.chambers {
    identical(result[index].room, chamber.room) and result[index].crack == chamber.crack
  }

  List.filled_by(now.shell.chambers.size, index => {
    chamber = now.shell.chambers[index]
    Chamber { ..chamber, gas: mix(chamber.gas, next.shell.chambers[index].gas, share) }
  })
}

// A fan shows how far the arms can reach, and the food is either in it or not. An animal that has
// sunk has left its food above it, out of the picture.
fn draw_food(pen: Pen, camera: Camera, now: Snapshot, time: F64, clock: F64) {
  mouth = mouth_at(time)
  (width, heading) = (camera.width(mouth), mouth + head_lead + camera.swing)
  beak = camera.show(camera.coil.section(mouth).across(0.5)) + polar(width * 0.22, -heading - 0.25)
  reach = F64(arm_reach) / 360.0
  rim = curve(12, share => beak + polar(width * 1.85, mix(-reach, reach, share) - heading))
  paint.shape(pen, rim + [beak], "rgb(255 255 255 / 0.07)")
  paint.dashes(pen, rim, if now.is_tipped() { Trouble.tipped.color } else { paint.food_color }, 2.0)
  draw_shrimp(pen, beak + polar(width * 1.62, -F64(now.food_bearing) / 360.0), width * 0.1, clock)
}

fn draw_egg(pen: Pen, center: Vector, radius: F64, time: F64) {
  fade = min(-time / 4.0, 1.0)
  rim = curve(
    90,
    share => center + at(radius * 0.15, 0.0) + polar(radius * (1.8 - fade * 0.4), share),
  )
  paint.shape(pen, rim, "rgb(255 245 220 / {fade * 0.14})")
  paint.line(pen, rim, "rgb(255 245 220 / {fade * 0.6})", 5.0)
}

fn draw_forces(pen: Pen, weight: Vector, lift: Vector) {
  paint.dashes(pen, [weight, lift], ink, 1.5)
  draw_arrow(pen, weight, 1.0, "weight", ivory)
  draw_arrow(pen, lift, -1.0, "lift", highlight)
}

fn draw_arrow(pen: Pen, start: Vector, down: F64, name: Str, color: Str) {
  tip = start + at(0.0, down * 34.0)
  points = [start, tip, tip - at(6.0, down * 8.0), tip, tip - at(-6.0, down * 8.0)]
  paint.line(pen, points, ink, 6.5)
  paint.dot(pen, start, 7.5, ink)
  paint.line(pen, points, color, 3.0)
  paint.dot(pen, start, 5.5, color)
  paint.tag(pen, name, tip + at(0.0, down * 17.0), color)
}

// A ring spreads from each chamber that has only just cracked.
fn draw_shocks(pen: Pen, camera: Camera, chambers: [Chamber], time: F64) {
  for chamber in chambers {
    crack = chamber.crack else continue
    spread = (time - F64(crack.month)) / 5.0
    if spread >= 1.0 { continue }
    center = camera.spot(mix(chamber.room.from, chamber.room.to, 0.5), 0.5)
    ring = curve(40, share => center + polar(22.0 + spread * 110.0, share))
    paint.line(pen, ring, Trouble.cracked.color, 4.0 * (1.0 - spread))
  }
}

fn draw_ruler(pen: Pen, size: Vector, scale: F64) {
  millimeters = [50.0, 20.0, 10.0, 5.0, 2.0, 1.0].first_where(it => it * scale < 130.0) else 0.5
  start = at(18.0, size.y - 18.0)
  paint.line(pen, [start, start + at(millimeters * scale, 0.0)], mist, 2.0)
  paint.label(pen, "{millimeters} mm".replace(".0", ""), start - at(0.0, 12.0), mist, :left)
}
