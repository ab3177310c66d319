// The chart under the large picture.
import browser
import ../draw/chart { draw_plan_chart }
import ../draw/paint
import ../state/workshop

fn keep_drawn(canvas: HTMLCanvasElement) {
  pen = canvas.get_context("2d") else return
  loop {
    size = paint.fit(canvas, pen)
    pen.clear_rect(0, 0, size.x, size.y)
    draw_plan_chart(pen, size, workshop.plan, workshop.sea, workshop.selected)
    _ = await Window.next_frame()
  }
}

pub view PlanChart() {
  <figure class="chart">
    <figcaption>
      "Each wall hangs down to its safe depth. "
      <span class="food">"Food"</span>
      " will take the animal below any that's "
      <span class="cracked">"red"</span> "."
    </figcaption>
    <canvas
      id="chart"
      role="img"
      aria-label="Each wall's safe depth, by age"
      on.mount={await keep_drawn(element)}
    ></canvas>
  </figure>
}
