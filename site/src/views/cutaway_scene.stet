// The finished shell, and the report on its life.
import browser
import widgets/toasts
import ../draw/cutaway { draw_cutaway }
import ../draw/framing { Framing }
import ../draw/paint { Pen }
import ../rules/report { Finding }
import ../rules/trouble { Figures }
import ../rules/vector { Vector }
import ../state/playback
import ../state/sharing
import ./chamber_table { ChamberTable }
import ./comparison { Comparison }
import ./help_section { HelpSection }

const ages_at_first = 6

action save_picture() {
  skip if running

  canvas = document.element("canvas#stage")
  if await canvas.blob("image/png") is some(picture) {
    Files.download(File([picture], "shell.png"))
  } else {
    toasts.show("This browser couldn't make the picture.", kind: :error)
  }
}

pub view CutawayStage() {
  var shows_table = false
  var is_magnified = false

  fn draw(pen: Pen, size: Vector) {
    framing = Framing(playback.life.plan.coil, size, @is_magnified)
    draw_cutaway(pen, framing, playback.life, playback.findings)
  }

  // The words and the buttons have a strip of their own, so that they never cover the picture's.
  <div class="stage cutaway">
    <header>
      <p class="note">"The numbers show where its lip was on each birthday."</p>
      <div class="tools">
        <button class="ghost small" on.click={@is_magnified = not @is_magnified}>
          if @is_magnified { "Zoom out" } else { "Magnify" }
        </button>
        <button class="ghost small" on.click={@shows_table = true}>"Every chamber"</button>
        <button class="ghost small" on.click={save_picture()}>"Save picture"</button>
        <button class="ghost small" on.click={sharing.copy_link()}>"Copy link"</button>
      </div>
    </header>
    <div class="picture">
      <canvas
        id="stage"
        role="img"
        aria-label="{if @is_magnified { "The shell's first three years" } else { "The finished shell" }}, with its troubles marked"
        on.mount={await paint.animate(element, (pen, size, _) => draw(pen, size))}
      ></canvas>
    </div>
    if @shows_table { <ChamberTable on.close={@shows_table = false}/> }
  </div>
}

pub view ReportPanel() {
  <section id="verdict" class="verdict" tabindex="-1">
    <p class="note">{playback.life.sea.title}</p>
    if playback.findings.is_empty() {
      <h2 class="food">"Upright at every age"</h2>
      <p>
        "In twelve years it never sank, cracked or lost its food. Could it manage with fewer walls, or in another sea?"
      </p>
    } else {
      <h2>"A life that left its marks"</h2>
    }
  </section>
  if playback.earlier is some(earlier) {
    <Comparison before={Figures.of(earlier)} after={Figures.of(playback.life)}/>
  }
  if not playback.findings.is_empty() {
    <HelpSection/>
    <p class="note">"Choose an age to go back to it."</p>
  }
  for finding in playback.findings {
    <FindingCard finding={finding} key={playback.life.plan}/>
  }
}

view FindingCard(finding: Finding) {
  var shows_all = false
  live extra = max(finding.spells.size - ages_at_first, 0)
  live shown = if @shows_all { finding.spells.size } else { finding.spells.size - @extra }

  <section class="finding {finding.trouble.name}">
    <h3>{finding.summary}</h3>
    <p>{finding.advice}</p>
    <div class="ages">
      for spell in finding.spells[..@shown] {
        <button
          class="plain pill"
          aria-label="{finding.trouble.label} at {spell.ages()}"
          on.click={
            playback.visit(spell.from)
            Window.focus("age")
          }
        >
          {spell.ages()}
        </button>
      }
      if @extra > 0 {
        <button
          class="ghost small more"
          aria-expanded={@shows_all}
          on.click={@shows_all = not @shows_all}
        >
          if @shows_all { "Show fewer" } else { "Show {@extra} more" }
        </button>
      }
    </div>
  </section>
}
