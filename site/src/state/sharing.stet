// A plan that travels in a link.
import browser
import codec
import json { Json }
import router
import widgets/toasts
import ../rules/plan { Plan }
import ../rules/sea { Sea }
import ./playback
import ./workshop

data Parcel { sea: Sea, plan: Plan }
Parcel is Json

fn pack(parcel: Parcel) -> Text { codec.base64_url(json.encode(parcel)) }

fn unpack(text: Str) -> Parcel? {
  bytes = try codec.from_base64(text)
  json.try_decode<Parcel>(try bytes.utf8())
}

pub action copy_link() {
  skip if running

  parcel = Parcel { sea: playback.life.sea, plan: playback.life.plan }
  if await Clipboard.write("{window.location.origin}/?shell={pack(parcel)}") {
    toasts.show("A link to this shell has been copied.", kind: :success)
  } else {
    toasts.show("This browser wouldn't copy the link.", kind: :error)
  }
}

task open_link {
  text = router.query("shell") else return

  // Without this, a reload would put the linked plan back over any later changes.
  router.replace("/")
  if unpack(text) is some(parcel) {
    workshop.choose_sea(parcel.sea)
    if parcel.plan == workshop.plan { return }
    workshop.replace_plan(parcel.plan)
    toasts.show("This plan came from a link. Undo brings back your own.")
  } else {
    toasts.show("That link doesn't hold a whole plan.", kind: :error)
  }
}
