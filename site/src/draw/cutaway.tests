import test_tabs { open_tab }
import ../helpers { canvas_size, color }
import ../rules/age { Month }
import ../rules/plan { Plan }
import ../rules/report { findings }

test "of many spells, the three longest get callouts" {
  spells =
    [(0, 0), (5, 9), (20, 21), (30, 60), (70, 70), (80, 82)].map(((from, to)) => Spell { from, to })
  camera = cutaway_camera(Coil { widening: 30, tightness: 100 }, at(900.0, 500.0))
  named = callouts(camera, [Finding { trouble: :sank, spells, summary: "", advice: "" }])
  expect named.map(callout => Int(callout.spell.from)).sorted() == [5, 30, 80]
}

test "on any coil and any screen, each trouble shows at each age that had it" with test_tabs {
  set_time_limit(120s)
  coil = Coil { widening: each(20, 45), tightness: each(0, 100) }
  tab = open_tab("/")
  tab.set_frame_rate(1)
  tab.type("Widening", "{coil.widening}")
  tab.type("Tightness", "{coil.tightness}")
  tab.type("Innermost thickness", "2")
  tab.type("Outermost thickness", "2")
  tab.resize(each(1280, 360), 800)
  tab.click("Cutaway")
  camera = cutaway_camera(coil, canvas_size(tab, "#stage"))
  all = findings(Life(Plan(coil, 16, 2, 2), :reef))
  expect all.size == 3
  for finding in all {
    for spell in finding.spells {
      for month in spell.from..=spell.to {
        // A birthday's dot could hide a mark too.
        if month > spell.from and month % 12 != 0 { continue }
        place = mark_at(camera, finding.trouble, F64(month))

        // A chamber's depth may be written across it.
        nudges = [at(0.0, 0.0), at(1.0, 1.0), at(-1.0, -1.0), at(1.0, -1.0), at(-1.0, 1.0)]
        shows = nudges.any(nudge => color(tab, "#stage", place + nudge) == finding.trouble.color)
        expect (finding.trouble, month, shows) == (finding.trouble, month, true)
      }
    }
  }
}

test "a mark stays by the lip of its age, and clear of the others" (coil: Coil, month: Month) {
  age = F64(month.abs())
  camera = cutaway_camera(coil, each(at(342.0, 304.0), at(882.0, 487.0)))
  lip = curve(200, share => camera.spot(1.5 + age / 72.0, share))
  for trouble in Trouble.all {
    place = mark_at(camera, trouble, age)
    expect lip.any(point => (point - place).length() < 7.0)
    for other in Trouble.all {
      expect other == trouble or (mark_at(camera, other, age) - place).length() > 4.0
    }
  }
}
