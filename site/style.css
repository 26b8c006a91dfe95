@import "stet/look";
@palette { color: #c9a13f; gray: warm }

:root {
  --font-heading: "Iowan Old Style", "Palatino Linotype", Palatino, Georgia, serif;
  --font-size: 15px;
  --peat: #211a15;
  --gold: #e9c25c;
  --cream: #f3e9d2;
}

body { margin: 0; background: var(--peat); }

main {
  display: grid;
  grid-template-columns: minmax(0, 1fr) 20rem;
  height: 100dvh;
  color: var(--cream);
  background: var(--peat);
}

/* The pictures */

.stage { display: grid; grid-template-rows: minmax(0, 1fr) 28%; gap: 3px; min-height: 0; }
.map, .slice { position: relative; min-height: 0; overflow: hidden; }
canvas { position: absolute; inset: 0; width: 100%; height: 100%; }
#map { cursor: crosshair; touch-action: none; }
#map:focus-visible { outline: 3px solid var(--gold); outline-offset: -3px; }
.no-gpu { position: absolute; inset: 40% 1rem auto; text-align: center; }
.guide { position: absolute; inset: auto 0.7rem 0.5rem 5.6rem; width: fit-content; margin: 0 auto; padding: 0.4rem 0.9rem; border-radius: 0.6rem; background: #211a15e0; line-height: 1.3; text-align: center; pointer-events: none; }
.guide b { font: 600 1.1rem var(--font-heading); color: var(--gold); }

.map, .tools { grid-area: 1 / 1; }
.tools { z-index: 1; display: flex; flex-direction: column; gap: 3px; place-self: center start; margin: 0.7rem; padding: 4px; border-radius: 0.8rem; background: #211a15e0; }
.tools button { flex-direction: column; gap: 0.2rem; width: 3.7rem; height: min(3.7rem, 15dvh); padding: 0; border: 0; border-radius: 0.6rem; color: var(--cream); background: none; box-shadow: none; }
.tools button:hover { background: #ffffff1c; }
.tools button[aria-pressed="true"] { color: var(--peat); background: var(--gold); }
.tools svg { width: 1.4rem; height: 1.4rem; }
.tip { pointer-events: none; }

.tick, .key { position: absolute; font-size: 0.75rem; line-height: 1; pointer-events: none; }
.tick { left: 0; padding: 0 0.4rem 2px; border-bottom: 1px solid; translate: 0 -100%; color: #1d2f33; }
.key { right: 0.6rem; bottom: 0.4rem; margin: 0; text-shadow: 0 0 4px black; }
.key i { display: inline-block; width: 1.2rem; margin-right: 0.3rem; border-top: 2px solid #7fdcff; vertical-align: middle; }
.key.dashed { top: 0.4rem; bottom: auto; color: #1d2f33; text-shadow: none; }
.key.dashed i { border-top: 2px dashed; }

/* The panel */

aside { display: flex; flex-direction: column; gap: 0.9rem; padding: 1rem 1.1rem; overflow-y: auto; }
h1 { margin: 0; font-size: 1.8rem; font-weight: 600; line-height: 1.1; }
h2 { margin: 0; font-size: 1.1rem; font-weight: 600; }
aside p { margin: 0; }

.time { display: grid; grid-template-columns: 1fr auto; gap: 0.4rem 0.6rem; align-items: center; }
.year { font: 600 1.35rem var(--font-heading); font-variant-numeric: tabular-nums lining-nums; }
.rain { display: flex; gap: 0.6rem; align-items: center; }
.rain input { flex: 1; min-width: 0; }
.rainfall { font-variant-numeric: tabular-nums; }

h2 small { font: 0.85rem var(--font-sans); color: var(--muted-foreground); }
.carbon header { display: flex; align-items: center; justify-content: space-between; }
aside header button[aria-pressed="true"] { color: var(--peat); background: var(--gold); }
.carbon dl { display: grid; grid-template-columns: repeat(3, 1fr); gap: 0; margin: 0.2rem 0 0.3rem; }
.carbon dl div { position: relative; display: flex; flex-direction: column-reverse; text-align: center; }
.carbon dt { font-size: 0.8rem; font-weight: 400; color: var(--muted-foreground); }
.carbon dd { align-self: center; margin: 0; font-size: 1.15rem; font-weight: 600; line-height: 1.65rem; font-variant-numeric: tabular-nums; }
/* From a million tonnes the figures shrink, to keep clear of the signs between them. */
.carbon .co2 dd { font-size: min(1.15rem, 9rem / var(--length)); }
.carbon dd::before { position: absolute; left: 0; translate: -50%; font-weight: 400; color: var(--muted-foreground); }
.stored dd { color: #b9dd6b; }
.stored dd::before { content: "="; }
.released dd { color: #ff9f57; }
.released dd::before { content: "+"; }
.verdict { font-size: 0.9rem; line-height: 1.3; font-variant-numeric: tabular-nums; color: var(--line); }
.yours { --line: #b9dd6b; }
.never_ditched { --line: var(--cream); --dashes: 5 4; }
.never_dammed { --line: #f0a0c0; --dashes: 0 4; }
.ditch { --line: #7fdcff; }
.dam { --line: var(--gold); }
.chart { display: block; width: 100%; max-width: 24rem; margin-top: 0.3rem; overflow: visible; }
.chart text { font-size: 11px; fill: var(--muted-foreground); }
.chart line { stroke: var(--line, #55483b); }
.chart :is(.ditch, .dam) line { opacity: 0.3; }
.carbon polyline { fill: none; stroke: var(--line); stroke-width: 1.8; stroke-dasharray: var(--dashes, none); stroke-linecap: round; stroke-linejoin: round; }
.carbon :is(path, circle) { fill: var(--line); }
.legend { display: flex; flex-wrap: wrap; gap: 0 0.5rem; margin: 0.1rem 0 0; padding: 0; font-size: 0.75rem; line-height: 1.3; list-style: none; }
.legend li { display: flex; gap: 0.2rem; align-items: center; margin: 0; }
.legend svg { width: auto; height: 10px; }

.core { display: flex; flex: 1; flex-direction: column; min-height: 15rem; }
.core header { display: flex; gap: 0.7rem; align-items: center; }
.caption, .core small { font-size: 0.85rem; color: var(--muted-foreground); }
.sights { display: grid; flex: 1; align-content: space-evenly; max-height: 24rem; margin: 0.6rem 0 0; padding: 0.3rem 0 0; border-top: 1px solid #55483b; list-style: none; }
.sights li { margin: 0; font-size: 0.9rem; }
.sights i { display: inline-block; width: 1.1rem; height: 1.1rem; margin-right: 0.6rem; border-radius: 50%; vertical-align: middle; }
.sights .speck { scale: 0.45; }
.tray { position: relative; flex: 1; margin-top: 0.4rem; }
.tray canvas { left: 0.5rem; width: 4rem; }
.tray ol { margin: 0; padding: 0; list-style: none; }
.tray li { position: absolute; left: 4.6rem; margin: 0; font-size: 0.9rem; line-height: 1.1; white-space: nowrap; translate: 0 -50%; }
.tray li::before { content: ""; display: inline-block; width: 1.3rem; margin-right: 0.5rem; border-top: 1px solid #8a7a66; vertical-align: middle; }
.tray .seam { left: 0; padding-left: 6.4rem; font-weight: 600; color: var(--gold); }
.tray .seam::before { position: absolute; top: calc(50% - 1px); left: 0; width: 5.9rem; border-top: 2px dashed; }
.tray .seam small { display: block; font-weight: 400; color: inherit; }

/* Beside two cores, the dates go on the left, so that they cross no core but their own. */

.pair { --core-width: 3.3rem; min-height: 18rem; }
.headings { display: grid; grid-template-columns: 1fr var(--core-width) var(--core-width); align-items: end; }
.headings .caption { align-self: start; }
.heading { font-size: 0.8rem; line-height: 1.15; text-align: center; }
.heading b { display: block; font-weight: 600; color: var(--line); }
.pair .tray canvas { right: 0; left: auto; width: calc(2 * var(--core-width)); }
.pair .tray li { right: calc(2 * var(--core-width) - 0.3rem); left: auto; padding: 0 1.1rem 0 0; font-size: 0.85rem; text-align: right; }
.pair .tray li::before { position: absolute; top: 50%; right: 0; width: 0.8rem; margin: 0; }
.pair .tray small { font-size: 0.75rem; }
.pair .tray .seam { right: var(--core-width); padding-right: calc(var(--core-width) + 0.8rem); }
.pair .tray .seam::before { top: calc(50% - 1px); left: auto; width: calc(var(--core-width) + 0.5rem); }

.start-over { display: grid; grid-template-columns: 1fr 1fr; gap: 0.5rem; }

/* A phone scrolls, with the tools in a row between the two pictures. controls.stet has this width too. */

@media (max-width: 760px) {
  main { display: block; height: auto; }
  .stage { grid-template-rows: auto auto 9rem; }
  .map { height: calc(56.25vw + 7.5rem); }
  .tools { grid-area: auto; flex-direction: row; place-self: stretch; margin: 0; }
  .tools button { flex: 1; flex-direction: row; gap: 0.4rem; height: 3rem; }
  .guide { inset: auto 0 0; width: auto; border-radius: 0; font-size: 0.85rem; }
  .guide b { font-size: 0.95rem; }
  .core { min-height: 24rem; }

  /* A swipe on the map uses the tool, so on a short screen the map leaves room to scroll by: the
     tools, a glimpse of the slice, and two lines of the guide, which takes its own touches. */
  .map { max-height: calc(100svh - 5.2rem); }
  #map { max-height: calc(100svh - 5.2rem - 3.1rem); }
  .guide { pointer-events: auto; }
}
