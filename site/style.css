@import "stet/look";

@palette { color: #2fc9bb; gray: cool }

/* The page is always dark, since it's under water. */
:root { color-scheme: dark; background: #04101a }

body {
  --background: #04101a;
  --foreground: #fff8ea;
  --muted: #143243;
  --secondary: #1c3a4c;
  --accent: #1c3a4c;
  --muted-foreground: #9fbccb;
  --card: #0b2130;
  --popover: #0b2130;
  --border: #1c3a4c;
  --font-heading: "Iowan Old Style", Palatino, Georgia, "Liberation Serif", serif;
  --highlight: #5ff2e0;
}

h1, h2, h3, p { margin: 0 }

/* These match the colors that the canvas uses, in rules/trouble.stet. */
.sank { --tone: #a58bff }
.cracked { --tone: #ff5d6c }
.tipped { --tone: #ffc53d }
.food { --tone: #9be58a }

/* The frame */
.page { max-width: 110rem; margin: 0 auto; padding: 0 1rem 1rem }
.masthead { display: flex; flex-wrap: wrap; align-items: center; gap: 0 1.25rem; min-height: 3.75rem }
.masthead h1 { font-size: 1.8rem; font-style: italic; font-weight: 400; letter-spacing: 0 }
.masthead p { flex: 1; color: var(--muted-foreground) }

.bench {
  display: grid;
  grid-template: "stage panel" minmax(0, 1fr) "chart panel" auto / minmax(0, 1fr) 22rem;
  gap: 0.75rem;
  height: clamp(36rem, 100dvh - 4.75rem, 70rem);
}

.stage, .chart, .panel { border: 1px solid var(--border); border-radius: 0.9rem; background: var(--card) }

.toasts { --toasts-inset: auto 1.5rem 5.5rem auto }

/* The large picture */
.stage { grid-area: stage; position: relative; overflow: hidden }
.stage canvas { position: absolute; width: 100%; height: 100% }
.corner { position: absolute; display: flex; gap: 0.25rem; margin: 0.6rem 0.75rem }
.top-left { top: 0; left: 0 }
.top-right { top: 0; right: 0 }
.bottom-left { bottom: 0; left: 0; pointer-events: none }
.age { margin-left: 1rem; font: italic 1.8rem var(--font-heading) }
.alarms { flex-direction: column; align-items: end; margin-top: 0.9rem }

.cutaway { display: flex; flex-direction: column }
.cutaway > header { display: flex; flex-wrap: wrap; align-items: center; justify-content: space-between; padding: 0.3rem 0.4rem }
.cutaway > header p { padding: 0 0.45em; font-size: min(0.82rem, 3.5vw) }
.tools { display: flex; flex-wrap: wrap }
.tools button { padding-inline: 0.45em; font-size: min(0.82rem, 3.5vw) }
.tools button:first-child { min-width: 5.3em }
.picture { position: relative; flex: 1 }

.pill {
  padding: 0.15rem 0.65rem;
  border: 1px solid var(--tone);
  border-radius: 1rem;
  background: var(--background);
  color: var(--tone);
  font-size: 0.82rem;
}

/* The chart */
.chart { grid-area: chart; display: block; margin: 0 }
.chart canvas { display: block; width: 100%; height: clamp(10.5rem, 24dvh, 16rem) }
.chart figcaption { margin: 0; padding: 0.55rem 1rem 0.1rem; font-size: 0.82rem; color: var(--muted-foreground) }
.chart figcaption span { color: var(--tone) }
.key { margin-left: 0.5rem; white-space: nowrap }
.key::before { content: ""; display: inline-block; width: 1.2rem; margin-right: 0.3rem; border-top: 2px solid var(--line); vertical-align: middle }
.this-life { --line: #fff8ea }
.last-life { --line: #6f8fa3 }

.stage canvas, .chart canvas { touch-action: pan-y pinch-zoom }
@media not (any-pointer: coarse) { .for-touch { display: none } }
.editable, .over-gap { cursor: copy }
.over-wall { cursor: grab }
.scrubbable { cursor: ew-resize }

/* The side panel */
.panel { grid-area: panel; display: flex; flex-direction: column; gap: 0.85rem; padding: 1rem 1rem 0; overflow-y: auto }
.panel section { display: grid; gap: 0.35rem }
.panel h2 { font: 1.3rem var(--font-heading); letter-spacing: 0 }
.panel h2 small { margin-left: 0.4rem; font: 0.8rem var(--font-sans); color: var(--muted-foreground) }
.note { font-size: 0.82rem; line-height: 1.4; color: var(--tone, var(--muted-foreground)) }
.seas { display: flex; width: 100% }
.seas button { flex: auto; padding-inline: 0.4rem }

.slider { grid-template-columns: auto 1fr; gap: 0 0.5rem; font-size: 0.85rem; font-weight: 400 }
.slider input { grid-column: 1 / -1; width: 100%; height: 1.4rem; min-height: 0 }
.reading { text-align: right; color: var(--muted-foreground); font-variant-numeric: tabular-nums }

.one-wall { margin: 0 -0.4rem; padding: 0.4rem 0.6rem 0.6rem; border-radius: 0.6rem; background: #10303f }
.one-wall header { display: flex; align-items: center }
.one-wall h2 { flex: 1; color: var(--highlight) }
.one-wall .slider:has(:disabled) { color: var(--muted-foreground) }
.paused-wall { display: grid; gap: 0.3rem; margin-bottom: -0.4rem }

.segmented { background: var(--muted) }
.panel footer { position: sticky; bottom: 0; display: grid; margin-top: auto; padding: 0.5rem 0 1rem; background: var(--card) }
.panel footer button { min-height: 2.75rem; font-size: 1rem }

/* The gauges */
.transport { display: flex; justify-content: space-between; gap: 0.5rem }
.transport > button { width: 6rem }

/* In a short window only these scroll, so that the age, Play and the wall's controls stay in sight. */
.gauges { display: block; margin: 0 0 -0.85rem; overflow-y: auto }
.gauges div { display: grid; grid-template-columns: auto 1fr; align-items: baseline; gap: 0 0.2rem; padding: clamp(0.2rem, 12.5dvh - 5.7rem, 0.8rem) 0; border-top: 1px solid var(--border) }
.gauges dd { margin: 0 }
.gauge-reading { text-align: right; font: 1.35rem var(--font-heading); color: var(--tone, inherit) }
.detail { grid-column: 1 / -1; min-height: 2lh; font-size: 0.82rem; color: var(--muted-foreground) }

/* The report */
.verdict h2 { font-size: 1.7rem; font-style: italic; color: var(--tone, inherit) }
.finding { padding-top: 0.8rem; border-top: 1px solid var(--border); font-size: 0.87rem }
.finding h3 { font: 1.2rem var(--font-heading); color: var(--tone) }
.ages { display: flex; align-items: center; flex-wrap: wrap; gap: 0.3rem; margin-top: 0.2rem }
.ages button { width: auto; cursor: pointer }
.ages .pill:hover { background: var(--tone); color: var(--background) }

.verdict, .help { outline: none }
.help > p:empty { position: absolute }
.help progress { width: 100% }
.offer { display: grid; gap: 0.3rem; padding: 0.5rem 0.65rem; border-radius: 0.6rem; background: #10303f }
.offer header { display: flex; align-items: center; justify-content: space-between; gap: 0.5rem }
.offer button { flex: none }
.offer h3 { font: 1.1rem var(--font-heading); color: var(--highlight) }
.offer .warning { color: #ffc53d }

.comparison > p { font: 1.2rem var(--font-heading) }
.comparison > .better { color: #9be58a }
.comparison > .worse { color: #ff9aa4 }

.figures { display: grid; gap: 0; margin: 0; font-size: 0.85rem; font-variant-numeric: tabular-nums }
.figures div { display: flex; justify-content: space-between; gap: 0.5rem }
.figures dd { margin: 0 }
.figures dt, .figures .before { color: var(--muted-foreground) }
.figures .worse :is(dt, dd) { color: #ff9aa4 }

.fate { color: var(--tone, inherit) }
.chambers { width: 50rem; max-width: calc(100vw - 1rem) }
.chambers header { display: flex; align-items: center; justify-content: space-between }
.chambers h2 { font: 1.5rem var(--font-heading) }

@media (max-width: 56rem) {
  :root { --stage-height: min(85vw, 22rem); scroll-padding-bottom: 5rem }
  .page { padding: 0 0.5rem 4.5rem }
  .masthead { padding: 0.6rem 0.25rem }
  .masthead p { flex-basis: 100% }
  .bench { grid-template: "stage" var(--stage-height) "chart" auto "panel" auto / minmax(0, 1fr); height: auto }
  .panel { padding-bottom: 1rem; overflow: visible }
  .gauges { margin: 0 }
  .gauges div { padding-block: 0.8rem }
  .panel footer { position: fixed; inset: auto 0 0; z-index: 2; padding: 0.5rem }
}

/* On a phone, the shell stays in view while its controls scroll under it. */
@media (max-width: 56rem) and (min-height: 40rem) {
  :root { scroll-padding-top: var(--stage-height) }
  .bench { display: flex; flex-direction: column }
  .stage { position: sticky; top: 0; z-index: 1; height: var(--stage-height) }
}
