// Changes to a plan that have been lived out, and that lower its life's total.
import ./age { Month }
import ./coil { Coil, Tightness, Widening, least_widening, loosest, most_widening, tightest }
import ./life { Life }
import ./plan { Plan, Wall, WallCount, fewest_walls, meters_per_thickness, most_walls }
import ./sea { Sea }
import ./trouble { Figures }

const most_offers = 3
const most_walls_apart = 8

// In meters.
pub type Spare = Int where 0 <= it <= 150

pub type Change =
  | thickness(Spare)
  | widening(Widening)
  | tightness(Tightness)
  | how_many(WallCount)
  | one_more(Month)

pub data Offer { change: Change, plan: Plan, figures: Figures }

// The later plan is the earlier one with the change that's named, and no other.
spec fn changes_only(change: Change, before: Plan, after: Plan, sea: Sea) -> Bool {
  match change {
    :thickness(spare) => after.coil == before.coil
      and after.walls.size == before.walls.size
      and every index, wall in after.walls {
        wall.month == before.walls[index].month
          and just_bears(wall, sea.deepest_from(wall.month) + spare)
      }
    :widening(widening) => after.walls == before.walls
      and after.coil == Coil { ..before.coil, widening }
    :tightness(tightness) => after.walls == before.walls
      and after.coil == Coil { ..before.coil, tightness }
    :how_many(count) => after.coil == before.coil
      and after.walls.size == count
      and after.walls[0].thickness == before.walls[0].thickness
      and after.walls[count - 1].thickness == before.walls[before.walls.size - 1].thickness
    :one_more(month) => after.coil == before.coil
      and after.walls.size == before.walls.size + 1
      and any index in 0..after.walls.size {
        after.walls[index].month == month
          and after.walls == before.walls[..index] + [after.walls[index]] + before.walls[index..]
      }
  }
}

spec fn just_bears(wall: Wall, depth: Int) -> Bool {
  wall.safe_depth() - 25 < depth <= wall.safe_depth()
}

spec fn is_truthful(offer: Offer, plan: Plan, sea: Sea) -> Bool {
  offer.figures == Figures.of(Life(offer.plan, sea))
    and changes_only(offer.change, plan, offer.plan, sea)
}

// The best changes of up to three kinds, with the lowest total first. This takes about 100 lives.
pub fn offers_for(plan: Plan, sea: Sea) -> List<Offer> {
  claim every offer in result { is_truthful(offer, plan, sea) }
  claim every offer in result { offer.figures.total() < Figures.of(Life(plan, sea)).total() }
  claim result.size <= 3
  claim every index in 1..result.size {
    result[index - 1].figures.total() <= result[index].figures.total()
  }

  total = Figures.of(Life(plan, sea)).total()
  bests = changes_by_kind(plan).filter_map(changes => best_of(changes, plan, sea))
  var helpful = bests.filter(it => it.figures.total() < total).sorted_by(it => it.figures.total())
  helpful.truncate(most_offers)
  helpful
}

// The kinds, and the changes of each kind, are in the order that settles a tie.
fn changes_by_kind(plan: Plan) -> List<List<Change>> {
  count = plan.walls.size
  counts = nearest_first(
    count,
    max(count - most_walls_apart, fewest_walls),
    min(count + most_walls_apart, most_walls),
  )
  split_points = List.filled_by(count, index => plan.split_point(index))
  [
    [:thickness(0), :thickness(50), :thickness(150)],
    nearest_first(plan.coil.widening, least_widening, most_widening).map(it => Change.widening(it)),
    nearest_first(plan.coil.tightness, loosest, tightest, step: 10).map(it => Change.tightness(it)),
    counts.map(it => Change.how_many(it)),
    split_points.filter_map(point => point.map(month => Change.one_more(month))),
  ]
}

// The values from `low` to `high`, apart from the present one. Of two as near, the lower is first.
fn nearest_first(present: Int, low: Int, high: Int, step: Int = 1) -> List<Int> {
  values = List.filled_by((high - low) / step + 1, index => low + index * step)
  values.filter(it => it != present).sorted_by(it => ((it - present).abs(), it))
}

fn best_of(changes: [Change], plan: Plan, sea: Sea) -> Offer? {
  claim if result is some(offer) { is_truthful(offer, plan, sea) }

  changes.map(change => live_out(change, plan, sea)).min_by(offer => offer.figures.total())
}

fn live_out(change: Change, plan: Plan, sea: Sea) -> Offer {
  claim result.change == change and is_truthful(result, plan, sea)

  changed = apply(change, plan, sea)
  Offer { change, plan: changed, figures: Figures.of(Life(changed, sea)) }
}

fn apply(change: Change, plan: Plan, sea: Sea) -> Plan {
  claim changes_only(change, plan, result, sea)

  var changed = plan
  match change {
    :thickness(spare) => for index, wall in plan.walls {
      needed = sea.deepest_from(wall.month) + spare
      changed.set_thickness(index, needed.ceil_div(meters_per_thickness))
    }
    :widening(widening) => changed.coil.widening = widening
    :tightness(tightness) => changed.coil.tightness = tightness
    :how_many(count) => {
      (inner, outer) = (plan.walls[0], plan.walls[plan.walls.size - 1])
      changed = Plan(plan.coil, count, inner.thickness, outer.thickness)
    }
    :one_more(month) => _ = changed.add_wall(month) else panic("there's no room for the wall")
  }

  changed
}
