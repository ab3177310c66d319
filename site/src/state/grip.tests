import test_tabs
import ../helpers { on_chart, on_shell, open_plan, pull }
import ../rules/vector { polar }

with test_tabs

test "on either canvas, a click that slips a little does just what a steady one does" {
  set_time_limit(120s)
  tab = open_plan(window: (each(1280, 360), 800))
  (canvas, place) = each(("#chart", on_chart(tab, 119, 550)), ("#stage", on_shell(tab, 119)))
  for eighth in 0..8 {
    pull(tab, canvas, place, place + polar(3.5, F64(eighth) / 8.0))
    tab.pointer_up()
    expect tab.is_visible("Wall 14 of 16") and tab.is_disabled("Undo")
  }
}
