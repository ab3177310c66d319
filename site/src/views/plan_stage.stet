// The planned shell at full size, on which walls can be added and dragged.
import browser
import icons { Icon }
import ../draw/animal { draw_animal }
import ../draw/camera { Camera, plan_camera }
import ../draw/ocean { draw_ocean }
import ../draw/paint { Pen, at }
import ../draw/shell_picture { draw_safe_depths, draw_shell, draw_wall }
import ../rules/age { Month, first_month, last_month }
import ../rules/coil { adult_turns }
import ../rules/examples { first_draft, worked_example }
import ../rules/plan { Plan, most_walls }
import ../rules/pointing { Target, grab_distance, nearest_wall }
import ../rules/shell { planned_chambers }
import ../rules/vector { Vector }
import ../state/grip
import ../state/saved_plans
import ../state/workshop
import ./controls { Tool }

var hovered: Target? = none
live planned = planned_chambers(workshop.plan)
live is_full = workshop.plan.walls.size == most_walls

fn draw_plan(pen: Pen, size: Vector, clock: F64) {
  camera = plan_camera(workshop.plan.coil, size)
  draw_ocean(pen, size, F64(workshop.sea.food_depth(0)), clock)
  draw_shell(pen, camera, @planned, adult_turns, rear: camera.coil.rear_at(F64(last_month)))
  draw_animal(pen, camera, F64(last_month), clock)
  draw_safe_depths(pen, camera, @planned)
  draw_wall(pen, camera, @planned[workshop.selected].room, paint.highlight)
  if @hovered is some(:gap(month)) {
    paint.dashes(pen, camera.wall(camera.coil.rear_at(F64(month))), paint.ink, 1.5)
  }
}

// How many pixels the pointer is from the wall that a month would have.
fn distance_to_wall(camera: Camera, month: Int, event: PointerEvent) -> F64 {
  wall = camera.wall(camera.coil.rear_at(F64(month)))
  wall.map(point => (point - at(event.x, event.y)).length()).min()
    else panic("a wall has no points")
}

fn month_under(camera: Camera, from: Month, to: Month, event: PointerEvent) -> Month {
  months = List.filled_by(to - from + 1, step => from + step)
  months.min_by(month => distance_to_wall(camera, month, event)) else from
}

fn rim_at(camera: Camera, month: Int) -> Vector {
  camera.spot(camera.coil.rear_at(F64(month)), 1.0)
}

fn target_under(plan: Plan, event: PointerEvent) -> Target? {
  camera = plan_camera(plan.coil, at(event.width, event.height))
  distances = plan.walls.map(wall => distance_to_wall(camera, wall.month, event))
  if nearest_wall(distances) is some(index) { return :wall(index) }
  month = month_under(camera, first_month, last_month, event)

  // In a large picture, one month's wall is a long way from the next's.
  stride = (rim_at(camera, month) - rim_at(camera, month - 1)).length()
  reach = max(grab_distance, stride * 0.6)
  if plan.walls.size == most_walls or distance_to_wall(camera, month, event) > reach {
    none
  } else {
    :gap(month)
  }
}

fn press(event: PointerEvent) {
  target = target_under(workshop.plan, event) else return
  if grip.grab(target, event) { @hovered = :wall(workshop.selected) }
}

fn drag(event: PointerEvent) {
  (earliest, latest) = workshop.plan.leeway(workshop.selected)
  camera = plan_camera(workshop.plan.coil, at(event.width, event.height))
  workshop.revise(:move(month_under(camera, earliest, latest, event)))
}

pub view PlanStage() {
  <div class="stage">
    <canvas
      id="stage"
      class.over-wall={@hovered is some(:wall(_))}
      class.over-gap={@hovered is some(:gap(_))}
      role="img"
      aria-label="The planned shell, with {@planned.size} chambers"
      on.mount={await paint.animate(element, draw_plan)}
      on.pointerdown={press(event)}
      on.pointermove={
        if grip.track(event) { drag(event) } else { @hovered = target_under(workshop.plan, event) }
      }
      on.pointerup={grip.release(event)}
      on.pointercancel={workshop.cancel()}
      on.pointerleave={@hovered = none}
    ></canvas>
    <PlanTools/>
    <p class="corner bottom-left note">
      "Drag a wall to move it. "
      if @is_full {
        "A shell can't have more than {most_walls}."
      } else {
        "Click in a chamber to add one."
      }
    </p>
  </div>
}

view PlanTools() {
  <div class="corner top-left">
    <Tool label="Undo" disabled={not saved_plans.trail.can_undo()} on.click={workshop.undo()}>
      <Icon name={icons.undo_2}/>
    </Tool>
    <Tool label="Redo" disabled={not saved_plans.trail.can_redo()} on.click={workshop.redo()}>
      <Icon name={icons.redo_2}/>
    </Tool>
  </div>
  <div class="corner top-right">
    <button class="ghost small" on.click={workshop.replace_plan(first_draft(workshop.sea))}>
      "Start over"
    </button>
    <button class="ghost small" on.click={workshop.replace_plan(worked_example(workshop.sea))}>
      "Show one that works"
    </button>
  </div>
}
