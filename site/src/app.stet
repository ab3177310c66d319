import widgets/tooltips
import ./views/plan_panel { PlanPanel }
import ./views/stage { Stage }
import ./views/timeline { PlanChart }

view Page() {
  <div class="page dark">
    <header class="masthead">
      <h1>"A Shell to Grow Into"</h1>
      <p>"Plan a nautilus. Will it float upright at every age?"</p>
    </header>
    <main class="bench">
      <Stage/>
      <PlanChart/>
      <aside class="panel"><PlanPanel/></aside>
    </main>
    <tooltips.Tooltips/>
  </div>
}
