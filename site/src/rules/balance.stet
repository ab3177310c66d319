// How a shell hangs in the water. Weights are what things weigh under water, in grams.
import ./coil { Coil, mouth_at }
import ./shell { Room, Shell, gas_lift, keeps_rooms }
import ./vector { Bulk, Vector }

// Grams for each cubic millimeter, beyond what as much sea water weighs.
const nacre = 0.0016
const flesh = 0.00004

// A wall is a dome with a collar that lines the tube, so it has twice the nacre of a flat disk.
const wall_fullness = 2.0

// The head points this many turns ahead of the line from the coil's axis to the mouth.
pub const head_lead = 0.125

pub data Balance { weight: F64, lift: F64, weight_center: Vector, lift_center: Vector }
pub Balance is vector

pub fn Balance.of(shell: Shell, time: F64) -> Balance {
  spec down = body_weight(shell, time, shell.chambers.size)
  spec up = gas_lift(shell.chambers, shell.chambers.size)
  spec borne =
    Bulk.at(shell.coil.space(0.0, mouth_at(time)).center(), max(down.amount - up.amount, 0.0))
  claim identical((result.weight, result.weight_center), (down.amount, down.center()))
  claim identical((result.lift, result.lift_center), (up.amount, (up + borne).center()))

  (weight, lift) = (weigh(shell, time), shell.lift())

  // If the gas can't carry it all, the water takes the rest, and pushes at the middle of the bulk.
  middle = shell.coil.space(0.0, mouth_at(time)).center()
  support = lift + Bulk.at(middle, max(weight.amount - lift.amount, 0.0))
  Balance {
    weight: weight.amount,
    lift: lift.amount,
    weight_center: weight.center(),
    lift_center: support.center(),
  }
}

// The outer shell, the walls and the animal itself.
pub fn weigh(shell: Shell, time: F64) -> Bulk {
  claim identical(result, body_weight(shell, time, shell.chambers.size))

  (coil, mouth) = (shell.coil, mouth_at(time))
  var total = coil.casing(0.0, mouth) * nacre + coil.space(coil.rear_at(time), mouth) * flesh
  for chamber in shell.chambers { total += wall_weight(chamber.room) }
  total
}

// The weight of the outer shell and the animal, with each of the first `count` walls counted once.
pub spec fn body_weight(shell: Shell, time: F64, count: Int) -> Bulk {
  require 0 <= count <= shell.chambers.size

  if count > 0 {
    return body_weight(shell, time, count - 1) + wall_weight(shell.chambers[count - 1].room)
  }

  shell.coil.casing(0.0, mouth_at(time)) * nacre
    + shell.coil.space(shell.coil.rear_at(time), mouth_at(time)) * flesh
}

// So a crack shifts nothing until its chamber floods.
pub proof fn rooms_and_gas_decide_the_balance(one: Shell, other: Shell, time: F64) {
  require keeps_rooms(one, other) and one.chambers.size == other.chambers.size
  require every index, chamber in one.chambers { identical(chamber.gas, other.chambers[index].gas) }
  claim identical(Balance.of(one, time), Balance.of(other, time))

  prove every count in 0..=one.chambers.size {
    identical(gas_lift(one.chambers, count), gas_lift(other.chambers, count))
  }

  prove every count in 0..=one.chambers.size {
    identical(body_weight(one, time, count), body_weight(other, time, count))
  }
}

pub fn wall_weight(room: Room) -> Bulk {
  section = room.coil.section(room.to)
  volume = section.area() * room.wall.millimeters(room.coil) * wall_fullness
  Bulk.at(section.across(0.5), volume * nacre)
}

// How much of the weight the gas carries.
pub fn Balance.lift_percent(self) -> Int {
  (100.0 * @lift / @weight).round().to_int_clamped(0, 100)
}

// How far the shell swings, in turns, before it comes to rest.
pub fn Balance.swing(self) -> F64 { 0.25 - (@lift_center - @weight_center).turns() }

// How many degrees above level the head points, once the shell has come to rest.
pub fn Balance.tilt(self, time: F64) -> F64 {
  ((mouth_at(time) + head_lead + @swing() + 0.5).floor_mod(1.0) - 0.5) * 360.0
}
