import browser
import ./draw/camera { Camera }
import ./draw/paint
import ./draw/shell_picture { draw_safe_depths, draw_shell }
import ./rules/age { last_month }
import ./rules/coil { adult_turns }
import ./rules/examples { first_draft }
import ./rules/life { Life }

fn draw(canvas: HTMLCanvasElement) {
  pen = canvas.get_context("2d") else return
  life = Life(first_draft(:reef), :reef)
  camera = Camera.portrait(life.plan.coil, paint.fit(canvas, pen), paint.at(30.0, 30.0))
  draw_shell(pen, camera, life.at(last_month).shell.chambers, adult_turns)
  draw_safe_depths(pen, camera, life.at(last_month).shell.chambers)
}

view Page() {
  <main>
    <h1>"A Shell to Grow Into"</h1>
    <canvas id="stage" role="img" aria-label="A shell" on.mount={draw(element)}></canvas>
  </main>
}
