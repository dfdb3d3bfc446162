@import "stet/look";
@palette { color: #e8935a; gray: cool }

:root { --font-size: 14px; --spacing: 3.5px; }

/* The picture fades into this color at its edges. It's `darkness` in apparatus.stet. */
html, body, main.dark, .stage { background: #0b0e14; }

/* The pan's width goes by the window's, so that the page's scroll bar takes none of it. */
main {
  display: grid;
  grid-template: "controls pan readings" 100dvh "notebook notebook readings" auto / 19rem calc(100vw - 38rem) minmax(0, 1fr);
}

.stage { grid-area: pan; position: relative; }
.stage canvas { position: absolute; inset: 0; width: 100%; height: 100%; touch-action: none; cursor: crosshair; }
.stage canvas:focus-visible { outline-offset: -3px; }
.stage p { position: absolute; inset: 45% 1rem auto; text-align: center; }

.guide { position: absolute; inset: 0; pointer-events: none; }
canvas:not(:focus-visible) + .guide { display: none; }
.guide svg { width: 100%; height: 100%; stroke: white; stroke-width: 0.5; filter: drop-shadow(0 0 2px black); }
.guide small { position: absolute; inset: auto 0 0.5rem; width: fit-content; margin: auto; padding: 0 0.5rem; background: #0b0e14; }

.ring-marks { position: absolute; inset: 0; width: 100%; height: 100%; fill: none; stroke: white; pointer-events: none; }
/* The shadow keeps it clear against the ice. */
.ring-marks .cap { stroke-width: 0.45; stroke-dasharray: 2 1.14; filter: drop-shadow(0 0 0.25px black); }
.ring-marks .picked { stroke-width: 1; opacity: 0.6; }

.panel {
  display: flex;
  flex-direction: column;
  justify-content: safe center;
  gap: 1.3rem;
  padding: 1.2rem 1.4rem;
  overflow-y: auto;
}

.controls { grid-area: controls; }
#notebook { grid-area: notebook; gap: 0.6rem; outline: none; isolation: isolate; }

/* The chart stays in view beside the notebook. */
.readings { grid-area: readings; position: sticky; top: 0; height: 100dvh; justify-content: start; scrollbar-width: thin; }

.panel section { display: grid; gap: 0.6rem; }
.panel p { margin: 0; color: var(--muted-foreground); }
.panel .row { flex-wrap: nowrap; justify-content: space-between; }
.panel .segmented { display: flex; flex: 1; }
.panel .segmented button { flex: 1; padding-inline: 0.4rem; }

.chores button { flex: auto; padding-inline: 0.3rem; }

h1 { margin: 0 0 0.4rem; font: 400 1.9rem/1.08 Georgia, "Times New Roman", serif; }

.caption { display: flex; justify-content: space-between; gap: 0.5rem; }
.caption output { color: var(--muted-foreground); font-weight: 400; font-variant-numeric: tabular-nums; }

.tray { display: grid; grid-template-columns: repeat(4, 1fr); gap: 0.35rem; }
.tray button { flex-direction: column; gap: 0.2rem; height: auto; padding: 0.55rem 0 0.35rem; font-size: 0.8rem; }
.tray button[aria-pressed="true"] { box-shadow: inset 0 0 0 1.5px var(--primary); }
.tray svg { width: 1.4rem; height: 1.4rem; }
.hint, .forecast { min-height: 3em; font-size: 0.82rem; }
.forecast { min-height: 4.5em; }

.bottle {
  display: flex;
  align-items: end;
  width: 0.85rem;
  height: 1.4rem;
  overflow: hidden;
  border: 1px solid var(--muted-foreground);
  border-radius: 1px 1px 0.45rem 0.45rem;
}

.bottle span { width: 100%; }

.scale { display: flex; height: 0.5rem; overflow: hidden; border-radius: 0.25rem; }
.scale span { flex: 1; }

h2 { margin: 0; font-size: 1rem; font-weight: 500; }
.note { font-size: 0.82rem; }

.ledger { display: grid; gap: 0.15rem; margin: 0; font-size: 0.88rem; }
.ledger div { display: flex; justify-content: space-between; gap: 0.5rem; }
.ledger dt { color: var(--muted-foreground); font-size: inherit; font-weight: 400; }
.ledger dd { margin: 0; font-variant-numeric: tabular-nums; }
.ledger .sum { padding-top: 0.2rem; border-top: 1px solid var(--border); }
.dot { display: inline-block; width: 0.7em; height: 0.7em; margin-right: 0.5em; border-radius: 50%; }

#plot { width: 100%; max-width: 22rem; margin-inline: auto; cursor: ew-resize; touch-action: pan-y pinch-zoom; user-select: none; }
#plot:not(:focus-visible) { outline: none; }
#plot text { fill: var(--muted-foreground); font-size: 11px; }
#plot .ring { text-anchor: middle; }
#plot .level { text-anchor: end; }
#plot line { stroke: var(--border); }
#plot .zero { stroke: #5a6270; }
#plot polyline { fill: none; stroke: var(--series); stroke-width: 1.8; stroke-linejoin: round; }
/* These fade as one group, so that they stay faint however many overlap. */
#plot .faint { opacity: 0.42; }
#plot .picked { stroke: white; stroke-width: 2; opacity: 0.6; }

.series-warmth { --series: #f09a5e; }
.series-top { --series: #e9edf4; }
.series-bottom { --series: #5db4ee; stroke-dasharray: 4 2.5; border-top-style: dashed; }

.picked-ring { align-items: center; min-height: 1.5rem; }
.picked-ring strong { color: var(--foreground); font-weight: 600; }
.ring-values { display: grid; grid-template-columns: repeat(3, 1fr); gap: 0.6rem; margin: 0; }
:where(.ring-values div) { padding-top: 0.2rem; border-top: 2px solid var(--series); }
.ring-values dt { color: var(--muted-foreground); font-size: 0.82rem; font-weight: 400; white-space: nowrap; }
.ring-values dd { margin: 0; font-variant-numeric: tabular-nums; font-weight: 600; }

.panel .record { justify-content: start; }
.record button { flex: none; }
/* This takes one line, which leaves a laptop room for the counts of eddies. */
.cap-edge { flex-direction: row; align-items: center; white-space: nowrap; }
.cap-edge input { flex: 1; min-width: 0; }
.sheet { max-height: 70dvh; }
.sheet :is(th, td):not(:first-child, :last-child) { padding-inline: 0.4rem; }
.sheet th, .sheet th button { height: auto; font-size: 0.82rem; white-space: normal; text-align: end; }

/* A narrow window has the pan on top, where it stays while the panels scroll. */
@media (max-width: 62rem) {
  main { grid-template: "pan pan" min(100vw, 56dvh) "controls readings" auto "notebook notebook" auto / minmax(0, 1fr) minmax(0, 1fr); }
  .readings { position: static; height: auto; }
  .sheet { max-height: 40dvh; }
  .stage { position: sticky; top: 0; z-index: 1; }
  .panel { justify-content: start; overflow: visible; }
  html { scroll-padding-top: min(100vw, 56dvh); }
}

@media (max-width: 38rem) {
  main { grid-template: "pan" min(100vw, 56dvh) "controls" auto "readings" auto "notebook" auto / minmax(0, 1fr); }
}

/* If it's wider than it's tall, and has room, the pan stays beside the panels instead. */
@media (38rem < width <= 62rem) and (orientation: landscape) {
  main { grid-template: "pan controls" auto "pan readings" auto "pan notebook" auto / min(100dvh, 100vw - 19rem) minmax(0, 1fr); }
  .stage { height: 100dvh; }
  .sheet { max-height: 70dvh; }
  html { scroll-padding-top: 0; }
}
