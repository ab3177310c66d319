// The chart of a life, on which any age can be visited.
import browser
import ../draw/chart { time_at }
import ../draw/life_chart { draw_life_chart }
import ../draw/paint { Pen }
import ../rules/age { nearest_month }
import ../rules/vector { Vector }
import ../state/playback

fn draw(pen: Pen, size: Vector, _clock: F64) {
  draw_life_chart(pen, size, playback.life, playback.month)
}

pub view LifeRecord() {
  var is_held = false

  fn scrub(event: PointerEvent) {
    if @is_held { playback.visit(nearest_month(time_at(event.x, event.width))) }
  }

  <figure class="chart">
    <figcaption>
      "Dots show when it "
      <span class="cracked">"cracked"</span> ", "
      <span class="sank">"sank"</span>
      " or "
      <span class="tipped">"tipped"</span> " out of reach of its " <span class="food">"food"</span>
      ". Drag along the chart to visit any age."
    </figcaption>
    <canvas
      id="chart"
      class="scrubbable"
      role="img"
      aria-label="Depth, lift and tilt, by age"
      on.mount={await paint.animate(element, draw)}
      on.pointerdown={
        @is_held = event.button == 0
        scrub(event)
      }
      on.pointermove={scrub(event)}
      on.pointerup={@is_held = false}
      on.pointercancel={@is_held = false}
    ></canvas>
  </figure>
}
