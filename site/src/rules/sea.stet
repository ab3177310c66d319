// The seas that a shell can be tried in. Each says where the food is at every age.
import json { Json }
import ./age { last_month }

// How many meters below the food the sea floor lies.
pub const floor_drop = 150

// How many degrees to either side the arms can reach.
pub const arm_reach = 15

pub table Sea | title: Str      | story: Str {
  reef        | "Reef slope"    | "Home of the living nautilus. Shrimp swim straight ahead, and deeper each year."
  ancient     | "Ancient sea"   | "An ammonite's world. Food drifts ever higher overhead, with one great dive in midlife."
  twilight    | "Twilight deep" | "Like the ram's horn squid, it hatches far down in the dark, and feeds head down."
}

pub Sea is Json

// These two give values for the ages of 0, 3, 6, 9 and 12 years.
table food_depths(sea: Sea) -> [Int; 5] {
  :reef     => [120, 220, 330, 430, 520]
  :ancient  => [40, 100, 780, 200, 120]
  :twilight => [1000, 900, 700, 550, 450]
}

table food_bearings(sea: Sea) -> [Int; 5] {
  :reef     => [0, 0, 0, 0, 0]
  :ancient  => [5, 20, 32, 40, 44]
  :twilight => [-34, -26, -22, -21, -20]
}

// In meters.
pub fn Sea.food_depth(self, month: Int) -> Int { at_age(food_depths(self), month) }
pub fn Sea.floor_depth(self, month: Int) -> Int { @food_depth(month) + floor_drop }

// In degrees above level.
pub fn Sea.food_bearing(self, month: Int) -> Int { at_age(food_bearings(self), month) }

// The deepest that the food goes from a month on, which a wall that's built then has to bear.
pub fn Sea.deepest_from(self, month: Int) -> Int {
  var deepest = 0
  for later in month..=last_month { deepest = max(deepest, @food_depth(later)) }
  deepest
}

fn at_age(values: [Int; 5], month: Int) -> Int {
  (age, span) = (month.clamp(0, last_month), last_month / 4)
  stage = min(age / span, 3)
  values[stage] + (values[stage + 1] - values[stage]) * (age - stage * span) / span
}

expect [-30, 0, 18, 72, 144].map(month => Sea.reef.food_depth(month)) == [120, 120, 170, 330, 520]
expect Sea.ancient.deepest_from(0) == 780 and Sea.ancient.deepest_from(90) == 490
