// Controls that more than one scene uses.
import icons { Icon }
import ../rules/age { age_text }
import ../rules/plan { Plan, fewest_walls, thickest, thinnest }
import ../rules/revision { Age, Edit }
import ../rules/sea { Sea }

// The controls for the wall at `index`. A wall that's sealed by `age` can still be stepped past,
// which it can't if the whole thing `is_disabled`. A gesture is any number of `on.revise`, and ends
// as a Slider's does.
pub view WallControls(
  plan: Plan,
  sea: Sea,
  index: Int,
  age: Age,
  is_disabled: Bool = false,
  on.select: Int,
  on.revise: Edit,
  on.settle,
  on.cancel,
) {
  live count = plan.walls.size
  live wall = plan.walls[index]
  live needed = sea.deepest_from(@wall.month)
  live millimeters = @wall.millimeters(plan.coil)
  live leeway = revision.leeway(plan, index, age)
  live has_room = revision.split_point(plan, index, age) is not none
  live is_fixed = is_disabled or revision.is_sealed(plan, index, age)

  fn press(change: Edit) {
    on.revise(change)
    on.settle()
  }

  <section class="one-wall">
    <header>
      <h2>"Wall {index + 1} of {@count}"</h2>
      <Tool
        label="Previous wall"
        disabled={is_disabled or index == 0}
        on.click={on.select(index - 1)}
      >
        <Icon name={icons.chevron_left}/>
      </Tool>
      <Tool
        label="Next wall"
        disabled={is_disabled or index == @count - 1}
        on.click={on.select(index + 1)}
      >
        <Icon name={icons.chevron_right}/>
      </Tool>
      <Tool
        label="Add a wall behind this one"
        disabled={@is_fixed or not @has_room}
        on.click={press(:add)}
      >
        <Icon name={icons.plus}/>
      </Tool>
      <Tool
        label="Remove this wall"
        disabled={@is_fixed or @count == fewest_walls}
        on.click={press(:remove)}
      >
        <Icon name={icons.trash_2}/>
      </Tool>
    </header>
    <Slider
      label="Sealed at"
      reading={age_text(@wall.month)}
      low={@leeway.0}
      high={@leeway.1}
      level={@wall.month}
      is_disabled={@is_fixed}
      key={@leeway}
      on.slide={on.revise(:move(value))}
      on.settle={on.settle()}
      on.cancel={on.cancel()}
    />
    <Slider
      label="Thickness"
      reading="{@millimeters.to_fixed(if @millimeters < 0.1 { 3 } else { 2 })} mm, safe to {@wall.safe_depth()} m"
      low={thinnest}
      high={thickest}
      level={@wall.thickness}
      is_disabled={@is_fixed}
      on.slide={on.revise(:thicken(value))}
      on.settle={on.settle()}
      on.cancel={on.cancel()}
    />
    if @wall.safe_depth() < @needed {
      <p class="note cracked">"Too thin: its food goes down to {@needed} m."</p>
    } else {
      <p class="note">"Enough for food that goes down to {@needed} m."</p>
    }
  </section>
}

// A button that shows only an icon.
pub view Tool(label: Str, children: view(), ...button) {
  <button class="ghost icon small" aria-label={label} data-tip={label} ...>children()</button>
}

// `on.settle` ends a gesture, and `on.cancel` says that the browser has claimed its touch. There's
// no change event if a drag ends where it began, though it may have respaced every wall.
pub view Slider(
  label: Str,
  reading: Str,
  low: Int,
  high: Int,
  level: Int,
  is_disabled: Bool = false,
  on.slide: Int,
  on.settle,
  on.cancel,
) {
  <label class="slider">
    <span>{label}</span>
    <span class="reading">{reading}</span>
    <input
      type="range"
      aria-label={label}
      aria-valuetext={reading}
      min={low}
      max={high}
      value={level}
      disabled={is_disabled}
      on.input={on.slide(value.clamp(low, high))}
      on.change={on.settle()}
      on.pointerup={on.settle()}
      on.pointercancel={on.cancel()}
    />
  </label>
}
