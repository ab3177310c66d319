// The large picture.
import browser
import icons { Icon }
import ../draw/camera { Camera }
import ../draw/paint { Pen, at }
import ../draw/shell_picture { draw_safe_depths, draw_shell, draw_wall }
import ../rules/coil { adult_turns }
import ../rules/examples { first_draft, worked_example }
import ../rules/shell { planned_chambers }
import ../rules/vector { Vector }
import ../state/workshop
import ./plan_panel { Tool }

live planned = planned_chambers(workshop.plan)

fn animate(canvas: HTMLCanvasElement) {
  pen = canvas.get_context("2d") else return
  loop {
    _ = await Window.next_frame()
    size = paint.fit(canvas, pen)
    pen.clear_rect(0, 0, size.x, size.y)
    draw_plan(pen, size)
  }
}

fn draw_plan(pen: Pen, size: Vector) {
  camera = Camera.portrait(workshop.plan.coil, size, at(24.0, 40.0))
  draw_shell(pen, camera, @planned, adult_turns)
  draw_safe_depths(pen, camera, @planned)
  draw_wall(pen, camera, @planned[workshop.selected].room, paint.highlight)
}

pub view Stage() {
  <div class="stage">
    <canvas
      id="stage"
      role="img"
      aria-label="The planned shell, with {@planned.size} chambers"
      on.mount={await animate(element)}
    ></canvas>
    <PlanTools/>
  </div>
}

view PlanTools() {
  <div class="corner top-left">
    <Tool label="Undo" disabled={not workshop.history.can_undo()} on.click={workshop.undo()}>
      <Icon name={icons.undo_2}/>
    </Tool>
    <Tool label="Redo" disabled={not workshop.history.can_redo()} on.click={workshop.redo()}>
      <Icon name={icons.redo_2}/>
    </Tool>
  </div>
  <div class="corner top-right">
    <button class="ghost small" on.click={workshop.adopt(first_draft(workshop.sea))}>
      "Start over"
    </button>
    <button class="ghost small" on.click={workshop.adopt(worked_example(workshop.sea))}>
      "Show one that works"
    </button>
  </div>
}
