// The controls for planning a shell.
import icons { Icon }
import ../rules/age { age_text }
import ../rules/coil { Coil, Tightness, Widening }
import ../rules/plan { fewest_walls, most_walls, thickest, thinnest }
import ../rules/sea { Sea }
import ../state/workshop

pub view PlanPanel() {
  <SeaChoice/>
  <CoilControls/>
  <LayoutControls/>
  <WallControls/>
}

view SeaChoice() {
  <section aria-label="Sea">
    <div class="segmented seas">
      for sea in Sea.all {
        <button aria-pressed={sea == workshop.sea} on.click={workshop.choose_sea(sea)}>
          {sea.title}
        </button>
      }
    </div>
    <p class="note">{workshop.sea.story}</p>
  </section>
}

pub fn widening_text(widening: Widening) -> Text { "{widening / 10}.{widening % 10}× each turn" }

pub fn tightness_text(tightness: Tightness) -> Text {
  if tightness == 100 { "whorls touch" } else { "{tightness}%" }
}

view CoilControls() {
  live coil = workshop.plan.coil

  <section>
    <h2>"The coil " <small>"sets its tilt, and its walls' size"</small></h2>
    <Slider
      label="Widening"
      reading={widening_text(@coil.widening)}
      low={20}
      high={45}
      level={@coil.widening}
      on.slide={workshop.set_coil(Coil { ..@coil, widening: value })}
    />
    <Slider
      label="Tightness"
      reading={tightness_text(@coil.tightness)}
      low={0}
      high={100}
      level={@coil.tightness}
      on.slide={workshop.set_coil(Coil { ..@coil, tightness: value })}
    />
  </section>
}

view LayoutControls() {
  live count = workshop.plan.walls.size
  live inner = workshop.plan.walls[0]
  live outer = workshop.plan.walls[@count - 1]

  <section>
    <h2>"All walls " <small>"thicker is heavier"</small></h2>
    <p class="note">
      "“How many” respaces and regrades them. The other two regrade them where they stand."
    </p>
    <Slider
      label="How many"
      reading="{@count} walls"
      low={fewest_walls}
      high={most_walls}
      level={@count}
      on.slide={workshop.lay_out(value, @inner.thickness, @outer.thickness)}
    />
    <Slider
      label="Innermost thickness"
      reading="safe to {@inner.safe_depth()} m"
      low={thinnest}
      high={thickest}
      level={@inner.thickness}
      on.slide={workshop.grade(value, @outer.thickness)}
    />
    <Slider
      label="Outermost thickness"
      reading="safe to {@outer.safe_depth()} m"
      low={thinnest}
      high={thickest}
      level={@outer.thickness}
      on.slide={workshop.grade(@inner.thickness, value)}
    />
  </section>
}

view WallControls() {
  live wall = workshop.wall
  live leeway = workshop.plan.leeway(workshop.selected)
  live needed = workshop.sea.deepest_from(@wall.month)
  live millimeters = @wall.millimeters(workshop.plan.coil)

  <section class="one-wall">
    <WallHeader/>
    <Slider
      label="Sealed at"
      reading={age_text(@wall.month)}
      low={@leeway.0}
      high={@leeway.1}
      level={@wall.month}
      key={@leeway}
      on.slide={workshop.move_wall(value)}
    />
    <Slider
      label="Thickness"
      reading="{@millimeters.to_fixed(if @millimeters < 0.1 { 3 } else { 2 })} mm, safe to {@wall.safe_depth()} m"
      low={thinnest}
      high={thickest}
      level={@wall.thickness}
      on.slide={workshop.set_thickness(value)}
    />
    if @wall.safe_depth() < @needed {
      <p class="note cracked">"Too thin: its food goes down to {@needed} m."</p>
    } else {
      <p class="note">"Enough for food that goes down to {@needed} m."</p>
    }
  </section>
}

view WallHeader() {
  live index = workshop.selected
  live count = workshop.plan.walls.size
  live split_point = workshop.plan.split_point(@index)

  fn split() {
    if @split_point is some(month) and workshop.add_wall(month) { workshop.settle() }
  }

  <header>
    <h2>"Wall {@index + 1} of {@count}"</h2>
    <Tool label="Previous wall" disabled={@index == 0} on.click={workshop.select(@index - 1)}>
      <Icon name={icons.chevron_left}/>
    </Tool>
    <Tool label="Next wall" disabled={@index == @count - 1} on.click={workshop.select(@index + 1)}>
      <Icon name={icons.chevron_right}/>
    </Tool>
    <Tool label="Add a wall behind this one" disabled={@split_point is none} on.click={split()}>
      <Icon name={icons.plus}/>
    </Tool>
    <Tool
      label="Remove this wall"
      disabled={@count == fewest_walls}
      on.click={workshop.remove_wall()}
    >
      <Icon name={icons.trash_2}/>
    </Tool>
  </header>
}

// A button that shows only an icon.
pub view Tool(label: Str, children: view(), ...button) {
  <button class="ghost icon small" aria-label={label} data-tip={label} ...>children()</button>
}

// There's no change event if a drag ends where it began, though it may have respaced every wall.
view Slider(label: Str, reading: Str, low: Int, high: Int, level: Int, on.slide: Int) {
  <label class="slider">
    <span>{label}</span>
    <span class="reading">{reading}</span>
    <input
      type="range"
      aria-label={label}
      aria-valuetext={reading}
      min={low}
      max={high}
      value={level}
      on.input={on.slide(value.clamp(low, high))}
      on.change={workshop.settle()}
      on.pointerup={workshop.settle()}
      on.pointercancel={workshop.cancel_touch()}
    />
  </label>
}
