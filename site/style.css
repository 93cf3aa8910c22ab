@import "stet/look";

@palette { color: #1f6470; gray: warm }

:root {
  --font-heading: "Iowan Old Style", "Palatino Linotype", Palatino, Georgia, "Liberation Serif", serif;
  --radius: 10px;
  --felt: #14292e;
  --paper: #faf4e6;
  --rule: #e2d6bb;
  --ink: #33291f;
  --faded-ink: #6d5f4d;
  --gold: #ffd166;
  --cup: hsl(214 82% 46%);
  --ruffle: hsl(8 80% 46%);
}

body { background: var(--felt) }

/* The fabric lies on a felt mat, with a paper notebook beside it. */
main {
  display: grid;
  grid-template:
    "header brief" auto
    "stage brief" auto
    "stage desk" minmax(0, 1fr)
    "strip desk" auto
    / minmax(0, 1fr) 24rem;
  height: 100dvh;
  min-height: 34rem;
  color: var(--ink);
  background: radial-gradient(circle at 38% 45%, #26474d, var(--felt) 62%);
}

main > header {
  grid-area: header;
  display: flex;
  align-items: center;
  gap: 0.25rem;
  padding: 0.75rem 1.25rem 0;
  color: var(--paper);
}

h1 { margin: 0 auto 0 0; font-size: 1.45rem; font-weight: 400; font-style: italic }

.stage { grid-area: stage; position: relative }

canvas {
  position: absolute;
  width: 100%;
  height: 100%;
  touch-action: none;
  user-select: none;
  cursor: crosshair;
}

canvas:focus-visible { outline: 2px solid rgb(255 209 102 / 0.5); outline-offset: -6px; border-radius: 1rem }
canvas.relaxed { cursor: grab }

.gauge {
  position: absolute;
  top: 0.9rem;
  right: 1.25rem;
  display: grid;
  width: clamp(3.4rem, 13%, 7rem);
  font: 700 clamp(1rem, 2vw, 1.5rem) var(--font-heading);
  text-align: center;
  color: var(--gold);
  pointer-events: none;
}

.flatness {
  position: absolute;
  bottom: 0.5rem;
  left: 1.25rem;
  display: flex;
  align-items: center;
  gap: 0.5rem;
  padding: 0.2rem 0.8rem;
  border-radius: 2rem;
  font-size: 0.82rem;
  background: var(--paper);
}

.flatness input { width: 6.5rem }

.tally { position: absolute; top: 0.5rem; left: 1rem; margin: 0; font-size: 0.75rem; color: #b9cfcf; pointer-events: none }
.tally b { display: block; font: 700 1.4rem/1 var(--font-heading); color: var(--paper) }

.dial { width: 100%; height: auto; fill: none; stroke-linecap: round; stroke-linejoin: round }
.dial circle { fill: #fffdf7; stroke: #b9a880; stroke-width: 3 }
.dial .tick { stroke: var(--faded-ink); stroke-width: 3 }
.dial .start { stroke: #b9a880; stroke-width: 3; stroke-dasharray: 2 6 }
.dial polyline { stroke: #eba51e; stroke-width: 7 }
.dial .arrow { fill: var(--ink) }

/* The chart must never move under the pointer. Where it fills the room above the strip, the strip
   keeps one height whatever it says. On a phone the chart's height is fixed, so the strip can grow. */

.strip {
  grid-area: strip;
  display: flex;
  align-items: center;
  gap: 0.5rem 1rem;
  height: 5.25rem;
  margin: 0 1.25rem 1rem;
  padding: 0 1.1rem;
  border: 1.5px dashed rgb(250 244 230 / 0.25);
  border-radius: 1rem;
  color: var(--paper);
  background: rgb(6 18 20 / 0.45);
}

.strip [role="status"] { flex: 1; min-width: 0; line-height: 1.3 }
.strip p { margin: 0; font-size: 0.88rem; color: #b9cfcf }
.strip p:first-child { font-size: 1.05rem; font-weight: 600; color: var(--paper) }
.strip .trouble p:first-child { color: #ffa494 }
.strip .actions { display: flex; gap: 0.4rem }

:is(.strip, main > header) button { color: var(--paper); background: none; box-shadow: none; outline-color: var(--gold) }
:is(.strip, main > header) button:enabled:hover { background: rgb(255 255 255 / 0.12) }
.strip button { min-height: 2.75rem; border: 1px solid rgb(250 244 230 / 0.35) }
.strip .undo { flex: none; flex-direction: column; gap: 0; width: 2.9rem; padding: 0; font-size: 0.75rem; line-height: 1.3 }
.strip button.primary { border-color: transparent; font-weight: 600; color: #2b1f05; background: var(--gold) }
.strip button.primary:enabled:hover { background: #ffe099 }

/* The brief */

.brief {
  grid-area: brief;
  display: grid;
  gap: 0.9rem;
  padding: 1.25rem 1.4rem 1rem;
  background: var(--paper);
}

.brief hgroup p { margin: 0; font-size: 0.85rem; color: var(--faded-ink) }
.brief h2 { margin: 0; font: 700 1.7rem/1.2 var(--font-heading) }

.kinds { display: grid; gap: 0.5rem; margin: 0; padding: 0; font-size: 0.88rem; line-height: 1.35 }
.kinds li { display: flex; align-items: center; gap: 0.65rem; margin: 0 }

.pin-head { flex: none; width: 1.7rem; height: 1.7rem }
.pin-head.cup { fill: var(--cup) }
.pin-head.ruffle { fill: var(--ruffle) }
.pin-head path { fill: none; stroke: white; stroke-width: 2; stroke-linecap: round }

.pin-count { flex: none; display: grid; margin-left: auto; font-size: 0.72rem; text-align: center; color: var(--faded-ink) }
.pin-count b { font-size: 0.88rem }
.pin-count.full { color: #1c6b3c }
.pin-count.over { color: var(--ruffle) }

.hints > small { display: block; margin-bottom: 0.3rem; color: var(--faded-ink) }
:is(.hints, .forecast-panel) label { font-size: 0.85rem; font-weight: 400; color: var(--faded-ink) }

:is(.allowance, .hints) p { margin: 0 0 0.3rem; color: var(--faded-ink) }
:is(.allowance, .hints) b { font: 700 1.5rem/1 var(--font-heading); color: var(--ink) }

.allowance { display: grid; grid-template-columns: 1fr auto; align-items: baseline }
.allowance small { color: var(--faded-ink) }

.scorecard { display: grid; gap: 0.25rem; margin: 0; padding: 0; font-size: 0.9rem }
.scorecard li { display: flex; align-items: center; gap: 0.5rem; margin: 0; color: var(--faded-ink) }
.scorecard li.earned { font-weight: 600; color: var(--ink) }
.remark { margin: -0.5rem 0 0; font-size: 0.85rem; color: var(--faded-ink) }

.stars { display: flex; justify-content: center; margin-top: 0.2rem }
.star { display: flex; color: #b9a880 }
.star svg { width: 1.25rem; height: 1.25rem }
.star.earned svg { color: #b97a08; fill: var(--gold) }

.skein { grid-column: 1 / -1; display: flex; height: 0.7rem; overflow: hidden; border-radius: 1rem; background: var(--rule) }

.skein div {
  background: repeating-linear-gradient(115deg, #2d8291 0 5px, #1a5661 5px 8px);
  transition: width 0.3s;
}

/* The forecast and the notebook share what room is left, so neither can move the chart. */

.desk { grid-area: desk; display: flex; flex-direction: column; overflow-y: auto; background: var(--paper) }

.forecast-panel { grid-area: forecast-panel; position: relative; padding: 0.6rem 1.4rem; border-top: 2px dashed var(--rule); background: var(--paper) }
.forecast.on { height: 4.7rem }
.forecast > p { margin: 0; padding-top: 1.2rem; font: italic 0.95rem/1.3 var(--font-heading); text-align: center; color: var(--faded-ink) }
.forecast ul { display: flex; justify-content: center; height: 4.7rem; margin: 0; padding: 0 }
.forecast li { flex: 0 1 5.5rem; display: flex; flex-direction: column-reverse; align-items: center; margin: 0; line-height: 1.3 }
.forecast b { align-self: stretch; border-top: 1px solid #b9a880; font-size: 0.85rem; text-align: center }
.forecast small { font-size: 0.74rem; color: var(--ink) }
.forecast .bar { width: 70%; min-height: 2px; border-radius: 3px 3px 0 0; background: #2d8291 }

/* The notebook */

.notebook {
  grid-area: notebook;
  flex: 1 0 5rem;
  overflow-y: auto;
  border-top: 2px dashed var(--rule);
  background: var(--paper);
}

.notebook ol { margin: 0; padding: 0; list-style: none }
.notebook li { margin: 0; border-bottom: 1px solid var(--rule) }
.blank-page { display: grid; gap: 0.8rem; padding: 1.4rem; font: italic 1.1rem/1.45 var(--font-heading); color: var(--faded-ink) }

.notebook li button {
  display: flex;
  align-items: center;
  gap: 0.7rem;
  width: 100%;
  padding: 0.45rem 1rem 0.45rem 1.2rem;
  border-radius: 0;
  text-align: left;
  outline-offset: -2px;
}

.notebook li button:hover { background: #f4ebd5 }
.notebook li button[aria-pressed="true"] { background: #ffedbd; box-shadow: inset 4px 0 #eba51e }

.thumbnail { flex: none; width: 3rem; height: 3rem; fill: var(--rule) }
.thumbnail .inside { fill: #2d8291 }

.finding { flex: 1; display: grid; font-size: 0.92rem; line-height: 1.3 }
.finding small { font-size: 0.74rem; color: var(--faded-ink) }
.finding mark { padding: 0 0.35rem; border-radius: 1rem; font-weight: 600; white-space: nowrap; color: var(--ink); background: var(--rule) }
.finding .contents { font-weight: 600; color: #1a5661 }
.finding .at-odds { font-weight: 600; color: var(--ruffle) }
.turn { flex: none; display: grid; width: 2.1rem; font-size: 0.8rem; font-weight: 700; text-align: center }

/* Dialogs */

dialog { color: var(--ink); background: var(--paper) }
dialog > header { display: flex; align-items: center; justify-content: space-between }
dialog h2 { font: 700 1.5rem var(--font-heading) }
dialog > header h2 { margin: 0 }

.help { width: 40rem }
.help h3 { font: 700 1.15rem var(--font-heading) }
.help :is(ol, ul) { display: grid; gap: 0.4rem; padding-left: 1.3rem }
.help li { margin: 0 }

.specimens { display: grid; grid-template-columns: repeat(3, 1fr); gap: 0.6rem }
.specimens figure { display: grid; grid-template-columns: 1fr 1fr; align-content: start; gap: 0.4rem; margin: 0; padding: 0.6rem; border-radius: 0.7rem; background: #f1e7ce }
.specimens figcaption { grid-column: 1 / -1; margin: 0; font-size: 0.82rem; line-height: 1.25; text-align: center; color: var(--ink) }

.flower { width: 100%; height: auto; fill: #e3ac4f; stroke: rgb(0 0 0 / 0.35); stroke-width: 2 }
.flower.cup { fill: var(--cup) }
.flower.ruffle { fill: var(--ruffle) }

.book { width: 50rem }
.book ul { display: grid; grid-template-columns: repeat(auto-fill, minmax(min(10rem, 45%), 1fr)); gap: 0.7rem; margin: 0; padding: 0 }
.book li { display: grid; margin: 0 }
.book small { color: var(--faded-ink) }
.book .badge { position: absolute; top: 0.8rem; left: 0.8rem; background: var(--gold); color: var(--ink) }

.book li button {
  position: relative;
  display: grid;
  align-content: start;
  padding: 0.4rem 0.4rem 0.6rem;
  border-radius: 0.9rem;
  text-align: center;
}

.book li button:hover { background: #f4ebd5 }
.book li button[aria-current="true"] { background: #ffedbd; box-shadow: 0 0 0 2px #eba51e }
.swatch { width: 100%; height: auto; margin-bottom: 0.4rem; padding: 0.5rem; border-radius: 0.6rem; background: #1c383e }

@media (max-width: 72rem) {
  main { grid-template-columns: minmax(0, 1fr) 21rem }
  main > header .wide-only { display: none }
  .strip { display: grid; grid-template: minmax(0, 1fr) auto / auto minmax(0, 1fr); align-items: start; column-gap: 0.6rem; height: 9.5rem; padding: 0.7rem 0.8rem }
  .strip .actions { grid-column: 1 / -1 }
  .strip .actions > :last-child { flex: 1 }
}

/* The words share their row with Undo, and still have to fit above the other buttons. */
@media (max-width: 52rem) {
  .strip p { font-size: 0.82rem }
  .strip p:first-child { font-size: 0.95rem }

  /* If the labels still don't fit in a row, they wrap. Two lines make a button no higher. */
  .strip .actions button { flex-shrink: 1; padding-inline: 0.5rem; line-height: 1.15; white-space: normal }
}

@media (max-width: 46rem) {
  main {
    grid-template: "header" auto "stage" auto "strip" auto "forecast-panel" auto "brief" auto "notebook" 1fr / minmax(0, 1fr);
    height: auto;
    min-height: 100dvh;
  }

  main > header { padding: 0.5rem 0.5rem 0 1rem }
  h1 { font-size: 1.2rem }
  .stage { height: min(98vw, 66dvh) }
  .gauge { right: 0.6rem }
  .desk { display: contents }
  .forecast-panel { border-top: none; border-bottom: 2px dashed var(--rule) }
  .strip { height: auto; min-height: 9rem; margin: 0 0.6rem 0.6rem }
}

@media (max-width: 24rem) {
  .strip .actions svg { display: none }
  .strip .actions button { padding-inline: 0.35rem }
}
