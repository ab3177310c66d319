import ./examples { first_draft, worked_example }
import ./sketches { Sketch }

fn figures(plan: Plan, sea: Sea) -> (Int, Int, Int) {
  found = Figures.of(Life(plan, sea))
  (found.sunk, found.cracked, found.tipped)
}

fn offered(plan: Plan, sea: Sea) -> List<(Change, Int, Int, Int)> {
  offers_for(plan, sea)
    .map(it => (it.change, it.figures.sunk, it.figures.cracked, it.figures.tipped))
}

test "the reef's first draft is mended by two offers in turn" {
  set_time_limit(120s)
  draft = first_draft(:reef)
  expect figures(draft, :reef) == (3, 1, 48)
  expect offered(draft, :reef)
    == [(:widening(30), 3, 1, 0), (:tightness(30), 8, 1, 7), (:one_more(79), 2, 1, 41)]
  expect offered(offers_for(draft, :reef)[0].plan, :reef)
    == [(:how_many(19), 0, 0, 0), (:thickness(50), 2, 0, 0), (:one_more(33), 2, 1, 0)]
}

test "the Ancient sea's first draft has three offers, and the first leads to just one more" {
  set_time_limit(120s)
  draft = first_draft(:ancient)
  expect figures(draft, :ancient) == (2, 0, 30)
  expect offered(draft, :ancient)
    == [(:widening(22), 1, 0, 0), (:thickness(0), 2, 0, 7), (:how_many(16), 5, 0, 14)]
  offers = offers_for(draft, :ancient)
  expect [0, 22, 23].map(index => offers[1].plan.walls[index].safe_depth()) == [800, 150, 125]
  expect offered(offers[0].plan, :ancient) == [(:tightness(90), 0, 0, 0)]
}

test "kinds that tie are offered in their own order" {
  set_time_limit(120s)
  expect figures(first_draft(:twilight), :twilight) == (1, 0, 145)
  expect offered(first_draft(:twilight), :twilight)
    == [(:widening(37), 2, 0, 69), (:tightness(40), 0, 0, 145), (:how_many(25), 0, 0, 145)]
}

test "an offer of thickness leaves a wall that was moved by hand in its month" {
  set_time_limit(120s)
  var plan = first_draft(:reef)
  plan.coil.widening = 30
  plan.move_wall(14, 125)
  plan.grade(10, 10)
  expect figures(plan, :reef) == (97, 16, 29)
  first = offers_for(plan, :reef)[0]
  expect first.change == :thickness(150) and figures(first.plan, :reef) == (10, 0, 5)
  expect first.plan.walls.map(wall => wall.safe_depth()) == List.filled(16, 675)
  expect first.plan.walls[14].month == 125
}

test "nothing is offered if nothing lowers the total" {
  set_time_limit(120s)
  stuck = Plan(Coil { widening: 20, tightness: 0 }, 28, 40, 40)
  expect figures(stuck, :twilight) == (0, 0, 145) and offered(stuck, :twilight) == []
  expect offered(worked_example(:reef), :reef) == []
}

// One try, from README.md's list of the five kinds of change. Of two with the same total, the lower
// rank wins.
data Try { kind: Int, rank: (Int, Int), change: Change, plan: Plan }

fn model_tries(plan: Plan, sea: Sea) -> List<Try> {
  var tries = List<Try>()
  for spare in [0, 50, 150] {
    var next = plan
    for index, wall in plan.walls {
      var thickness = 2
      for month in wall.month..=144 {
        while 25 * thickness < sea.food_depth(month) + spare { thickness += 1 }
      }

      next.set_thickness(index, thickness)
    }

    tries.push(Try { kind: 1, rank: (spare, 0), change: :thickness(spare), plan: next })
  }

  for value in 0..=100 {
    if 20 <= value <= 45 and value != plan.coil.widening {
      var next = plan
      next.coil = Coil { ..plan.coil, widening: value }
      rank = ((value - plan.coil.widening).abs(), value)
      tries.push(Try { kind: 2, rank, change: :widening(value), plan: next })
    }

    if value % 10 == 0 and value != plan.coil.tightness {
      var next = plan
      next.coil = Coil { ..plan.coil, tightness: value }
      rank = ((value - plan.coil.tightness).abs(), value)
      tries.push(Try { kind: 3, rank, change: :tightness(value), plan: next })
    }

    apart = (value - plan.walls.size).abs()
    if 2 <= value <= 48 and 1 <= apart <= 8 {
      next = Plan(plan.coil, value, plan.walls[0].thickness, plan.walls.reversed()[0].thickness)
      tries.push(Try { kind: 4, rank: (apart, value), change: :how_many(value), plan: next })
    }
  }

  for index in 0..plan.walls.size {
    month = plan.split_point(index) else continue
    var next = plan
    _ = next.add_wall(month)
    tries.push(Try { kind: 5, rank: (month, 0), change: :one_more(month), plan: next })
  }

  tries
}

test "any plan's tries are those that README.md lists, in the order that settles ties" (
  sketch: Sketch,
  sea: Sea,
) {
  plan = sketch.plan()
  expected = model_tries(plan, sea).sorted_by(it => (it.kind, it.rank))
  for index, changes in changes_by_kind(plan) {
    expect changes.map(change => (change, apply(change, plan, sea)))
      == expected.filter(it => it.kind == index + 1).map(it => (it.change, it.plan))
  }
}

fn model_offers(plan: Plan, sea: Sea) -> List<(Change, Int, Int, Int)> {
  before = figures(plan, sea)
  lived = model_tries(plan, sea).map(it => (it, figures(it.plan, sea)))
  var kinds = List<Int>(), chosen = List<(Change, Int, Int, Int)>()
  for (tried, (sunk, cracked, tipped)) in lived.sorted_by(
    ((it, (a, b, c))) => (a + b + c, it.kind, it.rank)
  ) {
    if sunk + cracked + tipped >= before.0 + before.1 + before.2 or kinds.size == 3 { break }
    if kinds.has(tried.kind) { continue }
    kinds.push(tried.kind)
    chosen.push((tried.change, sunk, cracked, tipped))
  }

  chosen
}

test "plans at the sliders' ends get the offers that a plain ranking of every try gives" {
  set_time_limit(120s)
  sea = each(Sea.reef, Sea.ancient, Sea.twilight)
  plan = each(
    Plan(Coil { widening: 20, tightness: 100 }, 2, 2, 50),
    Plan(Coil { widening: 45, tightness: 0 }, 48, 50, 2),
    Plan(Coil { widening: 31, tightness: 55 }, 47, 30, 30),
  )
  expect offered(plan, sea) == model_offers(plan, sea)
}
