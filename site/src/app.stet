import widgets/shortcuts { Command }
import widgets/tooltips
import ./state/workshop
import ./views/plan_panel { PlanPanel }
import ./views/stage { Stage }
import ./views/timeline { PlanChart }

type Shortcut = undo | redo | cancel

const commands = [
  Command { id: Shortcut.undo, label: "Undo", keys: "mod+z" },
  Command { id: Shortcut.redo, label: "Redo", keys: "mod+shift+z" },
  Command { id: Shortcut.cancel, label: "Cancel a drag", keys: "escape" },
]

var listener = shortcuts.Listener()

fn hear_key(event: KeyEvent) {
  shortcut = @listener.press(event, commands) else return
  match shortcut {
    :undo => workshop.undo()
    :redo => workshop.redo()
    :cancel => workshop.abandon()
  }
}

view Page() {
  <div class="page dark" on.keydown={hear_key(event)}>
    <header class="masthead">
      <h1>"A Shell to Grow Into"</h1>
      <p>"Plan a nautilus. Will it float upright at every age?"</p>
    </header>
    <main class="bench">
      <Stage/>
      <PlanChart/>
      <aside class="panel"><PlanPanel/></aside>
    </main>
    <tooltips.Tooltips/>
  </div>
}
