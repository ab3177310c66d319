// The chart of a life, on which any age can be visited.
import browser
import ../draw/chart { time_at }
import ../draw/life_chart { draw_life_chart }
import ../draw/paint { Pen, at }
import ../rules/age { nearest_month }
import ../rules/pointing { click_slack }
import ../rules/vector { Vector }
import ../state/playback

fn draw(pen: Pen, size: Vector, _clock: F64) {
  draw_life_chart(pen, size, playback.life, playback.earlier, playback.month)
}

fn visit(event: PointerEvent) { playback.visit(nearest_month(time_at(event.x, event.width))) }

pub view LifeRecord() {
  var is_held = false

  // A finger may have come down to scroll, so it does nothing until it goes sideways or taps.
  var touched_at: Vector? = none

  // This hears a mouse's press or a finger's tap, but not the rest of a double one that's dropped.
  fn press(event: PointerEvent) {
    if event.button != 0 { return }
    @is_held = true
    visit(event)
  }

  fn scrub(event: PointerEvent) {
    if @touched_at is some(start) {
      moved = at(event.x, event.y) - start
      if moved.x.abs() > max(moved.y.abs(), click_slack) { @is_held = true }
    }

    if @is_held { visit(event) }
  }

  fn let_go() {
    @is_held = false
    @touched_at = none
  }

  <figure class="chart">
    <figcaption>
      "Dots show when it "
      <span class="cracked">"cracked"</span> ", "
      <span class="sank">"sank"</span>
      " or "
      <span class="tipped">"tipped"</span> " out of reach of its " <span class="food">"food"</span>
      ". Drag along the chart to visit any age."
      if playback.earlier is not none {
        " "
        <span class="key this-life">"This life"</span> " "
        <span class="key last-life">"The last plan"</span>
      }
    </figcaption>
    <canvas
      id="chart"
      class="scrubbable"
      role="img"
      aria-label="Depth, lift and tilt, by age"
      on.mount={await paint.animate(element, draw)}
      on.mousedown={press(event)}
      on.mouseup={let_go()}
      on.pointerdown={if event.touch or event.pen { @touched_at = at(event.x, event.y) }}
      on.pointermove={scrub(event)}
      on.pointerup={let_go()}
      on.pointercancel={let_go()}
    ></canvas>
  </figure>
}
