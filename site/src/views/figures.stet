// One life's three figures, beside another's.
import ../rules/trouble { Figures }

// Draws "3 → 8" for each, and says in words which got worse.
pub view FigureChanges(before: Figures, after: Figures) {
  <dl class="figures">
    <FigureChange name="Months sunk" before={before.sunk} after={after.sunk}/>
    <FigureChange name="Chambers cracked" before={before.cracked} after={after.cracked}/>
    <FigureChange name="Months tipped" before={before.tipped} after={after.tipped}/>
    <FigureChange name="Total" before={before.total()} after={after.total()}/>
  </dl>
}

view FigureChange(name: Str, before: Int, after: Int) {
  <div class.worse={after > before}>
    <dt>{name}</dt>
    <dd>
      <span class="before">"{before} → "</span>
      <b>"{after}"</b>
      if after > before { " worse" }
    </dd>
  </div>
}
