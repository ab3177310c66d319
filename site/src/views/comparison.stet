// The part of the report that sets this life beside the last.
import ../rules/trouble { Figures }
import ./figures { FigureChanges }

pub view Comparison(before: Figures, after: Figures) {
  <section class="comparison">
    if after.total() < before.total() {
      <p class="better">"Better than the last plan"</p>
    } else if after.total() > before.total() {
      <p class="worse">"Worse than the last plan"</p>
    } else {
      <p>"The same total as the last plan"</p>
    }
    <FigureChanges before={before} after={after}/>
  </section>
}
