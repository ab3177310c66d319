// The search for changes that would help a life.
import worker
import ../rules/offers { Offer, offers_for }
import ../rules/plan { Plan }
import ../rules/sea { Sea }
import ./playback
import ./workshop

pub type Progress = unasked | trying | failed | found(List<Offer>)

data Search { plan: Plan, sea: Sea, progress: Progress }

var latest: Search? = none

// A search says which life it's for, so it can't show beside another, however late it ends.
pub live progress: Progress = match @latest {
  some(it) if it.plan == playback.life.plan and it.sea == playback.life.sea => it.progress
  else => :unasked
}

pub action ask() {
  restart if running

  (plan, sea) = (playback.life.plan, playback.life.sea)
  @latest = Search { plan, sea, progress: :trying }
  found = await worker.run(() => offers_for(plan, sea))
  @latest = Search { plan, sea, progress: if found is some(all) { :found(all) } else { :failed } }
}

// Makes an offer the plan, and shows its cutaway. Returns false if it's refused.
pub fn accept(offer: Offer) -> Bool {
  if not playback.allows_change() { return false }
  workshop.replace_plan(offer.plan)
  playback.show_new_cutaway()
  true
}
