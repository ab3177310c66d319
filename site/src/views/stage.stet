// The large picture.
import browser
import icons { Icon }
import ../draw/animal { draw_animal }
import ../draw/camera { Camera }
import ../draw/ocean { draw_ocean }
import ../draw/paint { Pen, at }
import ../draw/shell_picture { draw_safe_depths, draw_shell, draw_wall }
import ../rules/age { last_month }
import ../rules/coil { adult_turns }
import ../rules/examples { first_draft, worked_example }
import ../rules/shell { planned_chambers }
import ../rules/vector { Vector }
import ../state/workshop
import ./plan_panel { Tool }

live planned = planned_chambers(workshop.plan)

fn animate(canvas: HTMLCanvasElement) {
  pen = canvas.get_context("2d") else return
  loop {
    now = await Window.next_frame()
    clock = if Window.matches_media("(prefers-reduced-motion: reduce)") {
      0.0
    } else {
      now / 1000.0
    }

    draw_plan(pen, paint.fit(canvas, pen), clock)
  }
}

fn plan_camera(size: Vector) -> Camera {
  // The shell sits a little to the left, to leave room for the arms.
  Camera.portrait(
    workshop.plan.coil,
    at(size.x - min(size.x * 0.17, size.y * 0.24), size.y),
    at(16.0, 40.0),
  )
}

fn draw_plan(pen: Pen, size: Vector, clock: F64) {
  camera = plan_camera(size)
  draw_ocean(pen, size, F64(workshop.sea.food_depth(0)), clock)
  draw_shell(pen, camera, @planned, adult_turns)
  draw_animal(pen, camera, F64(last_month), clock)
  draw_safe_depths(pen, camera, @planned)
  draw_wall(pen, camera, @planned[workshop.selected].room, paint.highlight)
}

pub view Stage() {
  <div class="stage">
    <canvas
      id="stage"
      role="img"
      aria-label="The planned shell, with {@planned.size} chambers"
      on.mount={await animate(element)}
    ></canvas>
    <PlanTools/>
  </div>
}

view PlanTools() {
  <div class="corner top-left">
    <Tool label="Undo" disabled={not workshop.history.can_undo()} on.click={workshop.undo()}>
      <Icon name={icons.undo_2}/>
    </Tool>
    <Tool label="Redo" disabled={not workshop.history.can_redo()} on.click={workshop.redo()}>
      <Icon name={icons.redo_2}/>
    </Tool>
  </div>
  <div class="corner top-right">
    <button class="ghost small" on.click={workshop.adopt(first_draft(workshop.sea))}>
      "Start over"
    </button>
    <button class="ghost small" on.click={workshop.adopt(worked_example(workshop.sea))}>
      "Show one that works"
    </button>
  </div>
}
