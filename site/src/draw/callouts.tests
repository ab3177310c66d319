import ../rules/coil { Coil }
import ./framing { cutaway_camera }

test "of many spells, the three longest get callouts" {
  spells =
    [(0, 0), (5, 9), (20, 21), (30, 60), (70, 70), (80, 82)].map(((from, to)) => Spell { from, to })
  camera = cutaway_camera(Coil { widening: 30, tightness: 100 }, at(900.0, 500.0))
  named = callouts(camera, [Finding { trouble: :sank, spells, summary: "", advice: "" }])
  expect named.map(callout => Int(callout.spell.from)).sorted() == [5, 30, 80]
}
