// The sealed part of a shell. Only this file can change a chamber, so its claims cover them all.
import ./age { Month }
import ./coil { Coil }
import ./plan { Plan, Wall }
import ./vector { Bulk }

// The grams of sea water in a cubic millimeter, which is the lift that as much gas gives.
pub const sea_water = 0.001025

// The animal can drain half of a chamber in a month.
const pump_rate = 0.5

// A chamber's shape: the stretch of the tube that it takes up, and the wall that closes it.
pub data Room { coil: Coil, from: F64, to: F64, space: Bulk, wall: Wall }

// `gas` is the share of the room that has been drained.
pub data Chamber { room: Room, gas: F64 = 0.0, crack: Crack? = none }
pub data Crack { month: Month, depth: Int }

pub fn Chamber.lift(self) -> Bulk { @room.space * (@gas * sea_water) }

pub type Shell { pub readonly coil: Coil, pub readonly chambers: List<Chamber> }
  claim every chamber in @chambers {
    if chamber.crack is some(crack) { crack.depth > chamber.room.wall.safe_depth() }
  }
  claim every index, chamber in @chambers {
    fits(chamber.room, @coil, if index == 0 { 0.0 } else { @chambers[index - 1].room.to })
  }

// A room runs from the end of the one before it to its own wall, and has that stretch's volume.
spec fn fits(room: Room, coil: Coil, start: F64) -> Bool {
  room.coil == coil
    and identical(room.from, start)
    and identical(room.to, coil.rear_at(F64(room.wall.month)))
    and identical(room.space, coil.space(room.from, room.to))
}

// Whether every chamber of the earlier shell is in the later one, in the very same shape.
pub spec fn keeps_rooms(earlier: Shell, later: Shell) -> Bool {
  earlier.coil == later.coil
    and earlier.chambers.size <= later.chambers.size
    and every index, chamber in earlier.chambers {
      identical(later.chambers[index].room, chamber.room)
    }
}

pub fn Shell.new(coil: Coil) -> Shell { Shell { coil, chambers: [] } }

// Every chamber that a plan calls for, empty and sound.
pub fn planned_chambers(plan: Plan) -> List<Chamber> {
  claim result.size == plan.walls.size
  claim every index, chamber in result { chamber.room.wall == plan.walls[index] }

  var shell = Shell(plan.coil)
  for wall in plan.walls { shell.seal(wall) }
  shell.chambers.map(chamber => Chamber { ..chamber, gas: 1.0 })
}

// Closes off the room behind the body. It starts out full of water.
pub fn Shell.seal(edit self, wall: Wall) {
  claim keeps_rooms(old self, self)
  claim @chambers.size == old @chambers.size + 1
  claim @chambers[@chambers.size - 1].room.wall == wall

  from = @chambers.last()?.room.to else 0.0
  to = @coil.rear_at(F64(wall.month))
  @chambers.push(Chamber {
    room: Room { coil: @coil, from, to, space: @coil.space(from, to), wall },
  })
}

// A month's pumping. Cracked chambers fill with water. The sound ones are drained, oldest first,
// until their lift carries `weight` grams, and what's left in them stays as ballast.
pub fn Shell.pump(edit self, weight: F64) {
  claim keeps_rooms(old self, self) and @chambers.size == old @chambers.size
  claim every index, chamber in @chambers { chamber.crack == (old @chambers)[index].crack }
  claim every chamber in @chambers {
    if chamber.crack is not none { chamber.gas == 0.0 }
  }

  for edit chamber in @chambers {
    if chamber.crack is not none { chamber.gas = 0.0 }
  }

  var needed = weight - @lift().amount
  for edit chamber in @chambers {
    if chamber.crack is not none or needed <= 0.0 { continue }
    full_lift = chamber.room.space.amount * sea_water
    drained = min(min(pump_rate, 1.0 - chamber.gas), needed / full_lift)
    chamber.gas += drained
    needed -= drained * full_lift
  }
}

// The newest chamber is drained last, so the others have the same gas with it or without it.
pub fn Shell.flood_newest(edit self) {
  require @chambers.size > 0
  claim keeps_rooms(old self, self) and @chambers.size == old @chambers.size
  claim every index, before in old @chambers {
    @chambers[index].crack == before.crack
      and identical(
        @chambers[index].gas,
        if index == @chambers.size - 1 { 0.0 } else { before.gas },
      )
  }

  @chambers[@chambers.size - 1].gas = 0.0
}

// Takes the shell to a depth, in meters.
pub fn Shell.dive(edit self, month: Month, depth: Int) {
  claim keeps_rooms(old self, self) and @chambers.size == old @chambers.size
  claim every index, before in old @chambers { identical(@chambers[index].gas, before.gas) }
  claim every index, before in old @chambers {
    if before.crack is none and depth > before.room.wall.safe_depth() {
      @chambers[index].crack == Crack { month, depth }
    } else {
      @chambers[index].crack == before.crack
    }
  }

  for edit chamber in @chambers {
    if chamber.crack is none and depth > chamber.room.wall.safe_depth() {
      chamber.crack = Crack { month, depth }
    }
  }
}

// The lift of all the gas, in grams.
pub fn Shell.lift(self) -> Bulk {
  claim identical(result, gas_lift(@chambers, @chambers.size))

  var total = Bulk {}
  for chamber in @chambers { total += chamber.lift() }
  total
}

// The gas in each of the first `count` chambers lifts what as much sea water weighs.
pub spec fn gas_lift(chambers: [Chamber], count: Int) -> Bulk {
  require 0 <= count <= chambers.size

  if count == 0 { return Bulk {} }
  newest = chambers[count - 1]
  gas_lift(chambers, count - 1) + newest.room.space * (newest.gas * sea_water)
}
