// The chart on which walls are moved and thickened.
import browser
import ../draw/chart { time_at }
import ../draw/paint { Pen, at }
import ../draw/plan_chart { draw_past_troubles, draw_plan_chart, plan_lane }
import ../rules/age { nearest_month }
import ../rules/plan { meters_per_thickness, thickest, thinnest }
import ../rules/pointing { Target, grab_distance, nearest_wall }
import ../rules/vector { Vector }
import ../state/grip
import ../state/playback
import ../state/workshop

// A finger takes hold of the selected wall within this many pixels of its round end's center.
const finger_reach = 14.0

live has_past_troubles = playback.life.sea == workshop.sea and not playback.findings.is_empty()

fn draw(pen: Pen, size: Vector, _clock: F64) {
  draw_plan_chart(pen, size, workshop.plan, workshop.sea, workshop.selected)
  if @has_past_troubles { draw_past_troubles(pen, size, playback.findings) }
}

fn target_under(event: PointerEvent) -> Target? {
  lane = plan_lane(at(event.width, event.height))
  distances = workshop.plan.walls.map(wall => (lane.x(F64(wall.month)) - event.x).abs())
  if nearest_wall(distances) is some(index) { return :wall(index) }
  month = nearest_month(time_at(event.x, event.width))
  if (lane.x(F64(month)) - event.x).abs() <= grab_distance { :gap(month) } else { none }
}

// From a pointer to the selected wall's round end.
fn offset_to_end(event: PointerEvent) -> Vector {
  lane = plan_lane(at(event.width, event.height))
  lane.point(workshop.wall.month, workshop.wall.safe_depth()) - at(event.x, event.y)
}

fn end_under(event: PointerEvent) -> Target? {
  if offset_to_end(event).length() <= finger_reach { :wall(workshop.selected) } else { none }
}

// The page stays still while a finger has hold of a wall. A second finger, wherever it lands, makes
// it a pinch.
fn watch_fingers(canvas: HTMLCanvasElement) {
  canvas.on_touchmove(event => if grip.is_holding { event.prevent_default() }, passive: false)
  window.on_touchstart(event => {
    is_here = event.touches.any(finger => finger.target == canvas)
    if is_here and event.touches.size > 1 { workshop.cancel() }
  })
}

pub view PlanChart() {
  // From the pointer to the end of the wall that it holds, so that a press alone changes nothing.
  var offset = Vector {}
  var is_over_wall = false

  // A finger may have come down to scroll, so it picks nothing until it's known to be a tap.
  var may_be_tap = false

  fn press(event: PointerEvent) {
    is_finger = event.touch or event.pen
    @may_be_tap = is_finger
    target = (if is_finger { end_under(event) } else { target_under(event) }) else return
    if grip.grab(target, event) { @offset = offset_to_end(event) }
  }

  // The browser follows a tap with a mousedown, and never a swipe or a pinch.
  fn tap(event: PointerEvent) {
    if @may_be_tap and target_under(event) is some(target) and grip.grab(target, event) {
      workshop.settle()
    }
  }

  fn drag(event: PointerEvent) {
    @is_over_wall = target_under(event) is some(:wall(_))
    if not grip.track(event) { return }
    @may_be_tap = false
    lane = plan_lane(at(event.width, event.height))
    thickness = lane.value_at(event.y + @offset.y) / F64(meters_per_thickness)
    workshop.revise(:move(nearest_month(time_at(event.x + @offset.x, event.width))))
    workshop.revise(:thicken(thickness.round().to_int_clamped(thinnest, thickest)))
  }

  <figure class="chart">
    <figcaption>
      "Walls hang to their safe depth. Drag a "
      <span class="cracked">"red"</span>
      " one below the deepest "
      <span class="food">"food"</span> " that's still to come."
      <span class="for-touch">
        " A finger drags only the selected wall, by its round end. Tap to select."
      </span>
      if @has_past_troubles { " The last life's troubles run along the foot." }
    </figcaption>
    <canvas
      id="chart"
      class="editable"
      class.over-wall={@is_over_wall}
      role="img"
      aria-label="Each wall's safe depth, by age"
      on.mount={
        watch_fingers(element)
        await paint.animate(element, draw)
      }
      on.pointerdown={press(event)}
      on.pointermove={drag(event)}
      on.pointerup={grip.release(event)}
      on.mousedown={tap(event)}
      on.pointercancel={workshop.cancel()}
    ></canvas>
  </figure>
}
