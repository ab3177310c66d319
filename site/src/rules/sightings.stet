// The plans whose cutaways have been seen, so that a life can be set beside the last.
import ./plan { Plan }
import ./sea { Sea }

// `earlier` is the last plan before `latest` that differed from it.
pub data Pair { latest: Plan, earlier: Plan? }

pub type Sightings { pub readonly seas: Map<Sea, Pair> }
  // A plan is never compared with itself.
  claim every _, pair in @seas { pair.earlier != pair.latest }

pub fn Sightings.new() -> Sightings { Sightings { seas: Map() } }

pub fn Sightings.see(edit self, sea: Sea, plan: Plan) {
  spec before = (old @seas).get(sea)
  claim @seas.get(sea)?.latest == plan
  claim @seas.get(sea)?.earlier
    == if before?.latest == plan { before?.earlier } else { before?.latest }
  claim every other: Sea { other == sea or @seas.get(other) == (old @seas).get(other) }

  last = copy @seas.get(sea)?.latest
  if last != plan { @seas[sea] = Pair { latest: plan, earlier: last } }
}
