import widgets/shortcuts { Command }
import widgets/tabs
import widgets/toasts
import widgets/tooltips
import ./draw/paint { CanvasLettering, Lettering }
import ./state/grip
import ./state/playback { Scene }
import ./state/workshop
import ./views/cutaway_scene { CutawayStage, ReportPanel }
import ./views/double_click
import ./views/life_record { LifeRecord }
import ./views/life_scene { LifePanel, LifeStage }
import ./views/plan_chart { PlanChart }
import ./views/plan_panel { PlanPanel }
import ./views/plan_stage { PlanStage }

with Lettering = CanvasLettering {}

type Shortcut = undo | redo | cancel

const commands = [
  Command { id: Shortcut.undo, label: "Undo", keys: "mod+z" },
  Command { id: Shortcut.redo, label: "Redo", keys: "mod+shift+z" },
  Command { id: Shortcut.cancel, label: "Cancel a drag", keys: "escape" },
]

var listener = shortcuts.Listener()

fn hear_key(event: KeyEvent) {
  if playback.scene != :plan { return }
  shortcut = @listener.press(event, commands) else return
  match shortcut {
    :undo => workshop.undo()
    :redo => workshop.redo()
    :cancel => grip.abandon()
  }
}

view Page() {
  <div class="page dark" on.mount={double_click.watch()} on.keydown={hear_key(event)}>
    <header class="masthead">
      <h1>"A Shell to Grow Into"</h1>
      <p>"Plan a nautilus. Will it float upright at every age?"</p>
      <tabs.Tabs
        id="scenes"
        aria-label="Steps"
        items={Scene.all}
        selected={playback.scene}
        on.select={playback.show(value)}
      >
        view label(scene) { {scene.label} }
      </tabs.Tabs>
    </header>
    <main><tabs.Panel id="scenes" class="bench"><Bench/></tabs.Panel></main>
    <tooltips.Tooltips/>
    <toasts.ToastList/>
  </div>
}

table next_step(scene: Scene) -> (Str, Scene) {
  :plan    => ("Hatch it", :life)
  :life    => ("Skip to the cutaway", :cutaway)
  :cutaway => ("Change the plan", :plan)
}

view Bench() {
  match playback.scene {
    :plan => <PlanStage/>
    :life => <LifeStage/>
    :cutaway => <CutawayStage/>
  }
  if playback.scene == :plan { <PlanChart/> } else { <LifeRecord/> }
  <aside class="panel">
    match playback.scene {
      :plan => <PlanPanel/>
      :life => <LifePanel/>
      :cutaway => <ReportPanel/>
    }
    <footer><NextButton/></footer>
  </aside>
}

// One button serves every scene, so that it keeps the keyboard's focus.
view NextButton() {
  (label, scene) = next_step(playback.scene)

  <button class="primary" on.click={playback.show(scene)}>{label}</button>
}
