// The controls for planning a shell.
import ../rules/coil {
  Coil, least_widening, loosest, most_widening, tightest, tightness_text, widening_text,
}
import ../rules/plan { fewest_walls, most_walls, thickest, thinnest }
import ../rules/revision { before_life }
import ../rules/sea { Sea }
import ../state/workshop
import ./controls { Slider, WallControls }

pub view PlanPanel() {
  <SeaChoice/>
  <CoilControls/>
  <LayoutControls/>
  <SelectedWall/>
}

view SeaChoice() {
  <section aria-label="Sea">
    <div class="segmented seas">
      for sea in Sea.all {
        <button aria-pressed={sea == workshop.sea} on.click={workshop.choose_sea(sea)}>
          {sea.title}
        </button>
      }
    </div>
    <p class="note">{workshop.sea.story}</p>
  </section>
}

view CoilControls() {
  live coil = workshop.plan.coil

  <section>
    <h2>"The coil " <small>"sets its tilt, and its walls' size"</small></h2>
    <PlanSlider
      label="Widening"
      reading={widening_text(@coil.widening)}
      low={least_widening}
      high={most_widening}
      level={@coil.widening}
      on.slide={workshop.set_coil(Coil { ..@coil, widening: value })}
    />
    <PlanSlider
      label="Tightness"
      reading={tightness_text(@coil.tightness)}
      low={loosest}
      high={tightest}
      level={@coil.tightness}
      on.slide={workshop.set_coil(Coil { ..@coil, tightness: value })}
    />
  </section>
}

view LayoutControls() {
  live count = workshop.plan.walls.size
  live inner = workshop.plan.walls[0]
  live outer = workshop.plan.walls[@count - 1]

  <section>
    <h2>"All walls " <small>"thicker is heavier"</small></h2>
    <p class="note">
      "“How many” respaces and regrades them. The other two regrade them where they stand."
    </p>
    <PlanSlider
      label="How many"
      reading="{@count} walls"
      low={fewest_walls}
      high={most_walls}
      level={@count}
      on.slide={workshop.lay_out(value, @inner.thickness, @outer.thickness)}
    />
    <PlanSlider
      label="Innermost thickness"
      reading="safe to {@inner.safe_depth()} m"
      low={thinnest}
      high={thickest}
      level={@inner.thickness}
      on.slide={workshop.grade(value, @outer.thickness)}
    />
    <PlanSlider
      label="Outermost thickness"
      reading="safe to {@outer.safe_depth()} m"
      low={thinnest}
      high={thickest}
      level={@outer.thickness}
      on.slide={workshop.grade(@inner.thickness, value)}
    />
  </section>
}

view SelectedWall() {
  <WallControls
    plan={workshop.plan}
    sea={workshop.sea}
    index={workshop.selected}
    age={before_life}
    on.select={workshop.select(value)}
    on.revise={workshop.revise(value)}
    on.settle={workshop.settle()}
    on.cancel={workshop.cancel()}
  />
}

view PlanSlider(label: Str, reading: Str, low: Int, high: Int, level: Int, on.slide: Int) {
  <Slider
    label={label}
    reading={reading}
    low={low}
    high={high}
    level={level}
    on.slide={on.slide(value)}
    on.settle={workshop.settle()}
    on.cancel={workshop.cancel()}
  />
}
