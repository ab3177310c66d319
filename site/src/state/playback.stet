// The life that was last grown, and how far through it the person has got.
import widgets/toasts
import ../rules/age { Month, first_month, last_month, nearest_month }
import ../rules/life { Life }
import ../rules/report { Finding }
import ../rules/sightings { Sightings }
import ./paused_wall
import ./saved_plans
import ./workshop

pub table Scene | label: Str {
  plan          | "Plan"
  life          | "Life"
  cutaway       | "Cutaway"
}

pub table Speed | label: Str | months_a_second: F64 {
  slow          | "Slow"     | 2.0
  steady        | "Steady"   | 7.0
  fast          | "Fast"     | 24.0
}

pub var scene = Scene.plan
pub var life = Life(workshop.plan, workshop.sea)
pub var findings: List<Finding> = []
pub var time = F64(first_month)
pub var is_playing = false
pub var speed = Speed.steady
var sightings = Sightings()

pub live month: Month = nearest_month(@time.floor())
pub live now = @life.at(@month)

// Between two months the picture is partway to the next, which a change to a wall could reach.
tested claim @is_playing or @time == F64(@month)

// In the cutaway, the life of the last different plan whose cutaway was seen in this sea.
pub live earlier: Life? = if @scene == :cutaway
    and @sightings.seas.get(@life.sea)?.earlier is some(plan) {
  Life(plan, @life.sea)
} else {
  none
}

pub fn show(next: Scene) {
  if next == @scene { return }
  paused_wall.leave()
  if @scene == :plan { grow() }
  enter(next)
}

// Goes straight to the cutaway of the plan as it now stands.
pub fn show_new_cutaway() {
  grow()
  enter(:cutaway)
}

fn enter(next: Scene) {
  if next == :cutaway { @sightings.see(@life.sea, @life.plan) }
  @scene = next
  @is_playing = next == :life
  @time = F64(if next == :life { first_month } else { last_month })
}

// Lives out the plan as it now stands, and stays at the same age.
pub fn grow() {
  workshop.settle()
  @life = Life(workshop.plan, workshop.sea)
  @findings = report.findings(@life)
}

// Whether a change to this life's plan may be saved as its sea's. If not, the person is told why.
pub fn allows_change() -> Bool {
  if saved_plans.is_current(@life.sea, @life.plan) { return true }
  tell_of_other_tab()
  false
}

// A key that's held on a slider is refused many times a second, so each notice replaces the last.
action tell_of_other_tab() {
  restart if running

  text = "Another tab has changed this sea's plan since this life was grown, so nothing was changed. Go to Plan to see it."
  if await toasts.show_with_button(text, "Go to Plan", kind: :warning) { show(:plan) }
}

// Stops at one month of the life.
pub fn visit(month: Int) {
  paused_wall.leave()
  show(:life)
  @is_playing = false
  @time = F64(month.clamp(first_month, last_month))
}

pub fn toggle_play() {
  if @is_playing { return visit(@month) }
  paused_wall.leave()
  if @month == last_month { @time = F64(first_month) }
  @is_playing = true
}

pub fn set_speed(next: Speed) { @speed = next }

task play {
  run while @is_playing

  var last_frame = await Window.next_frame()
  while @month < last_month {
    frame = await Window.next_frame()

    // A hidden tab gets no frames, so a long gap counts as a short one.
    seconds = min(frame - last_frame, 250.0) / 1000.0
    last_frame = frame

    // Nothing can go wrong in the egg, so that passes more quickly.
    haste = if @month < 0 { 2.0 } else { 1.0 }
    @time = min(@time + seconds * haste * @speed.months_a_second, F64(last_month))
  }

  show(:cutaway)
}
