@import "stet/look";
@palette { color: #ffc531; gray: cool }

html, body { margin: 0; height: 100%; overflow: hidden; background: #0b1220; }
canvas { position: fixed; inset: 0; width: 100%; height: 100%; touch-action: none; }
canvas.can-drag { cursor: grab; }
canvas.dragging { cursor: grabbing; }
.no-gpu { position: fixed; top: 45%; left: 50%; translate: -50%; }

.panel {
  position: fixed;
  padding: 0.6rem 0.9rem;
  border: 1px solid #ffffff1f;
  border-radius: 0.8rem;
  background: #0b1220d9;
  color: var(--foreground);
}

.controls {
  inset: auto 0.5rem 0.35rem;
  max-width: 68rem;
  margin-inline: auto;
  display: flex;
  flex-wrap: wrap;
  justify-content: center;
  align-items: center;
  gap: 0 1.2rem;
  padding-block: 0.2rem;
}
.controls .buttons { display: flex; align-items: center; }
.controls .trial { gap: 0.3rem; width: 9.5rem; outline: none; }
.controls .trial .small { flex: 1; }
.controls label { display: flex; flex: 1 1 7.5rem; align-items: center; gap: 0.5rem; font-size: 0.8rem; }
.controls input { flex: 1; width: 0; }
.controls .hint { flex: 1 0 100%; margin: 0; color: #ffc531; font-size: 0.72rem; line-height: 1.2; text-align: center; }

header {
  position: fixed;
  inset: 0 0 auto;
  display: flex;
  flex-wrap: wrap;
  align-items: baseline;
  gap: 0 1rem;
  padding: 0.3rem 0.9rem 1rem;
  background: linear-gradient(#070c16f2, #070c16c0 55%, transparent);
  color: #b9c4d6;
  font-size: 0.78rem;
  pointer-events: none;
}
header h1 { margin: 0; color: #fff3d6; font: italic 600 1.2rem/1.3 Georgia, serif; }
header p { margin: 0 auto 0 0; }
header .progress { color: #ffc531; font-variant-numeric: tabular-nums; }
header .progress b { color: white; }
header dl { display: flex; flex-wrap: wrap; gap: 0 0.8rem; margin: 0; }
header dl div { display: flex; flex-direction: row-reverse; gap: 0.3em; }
header dt { color: inherit; font: inherit; }
header dd { min-width: 3ch; margin: 0; color: white; font-weight: 600; text-align: right; }
header dd, .sign { font-variant-numeric: tabular-nums; }

.sign {
  position: fixed;
  left: var(--x);
  translate: -50% -50%;
  margin: 0;
  padding: 0.15em 0.45em;
  border-radius: 0.4em;
  background: #070c16b8;
  color: white;
  font-size: clamp(0.55rem, min(1.35vh, 3.4vw), 0.9rem);
  line-height: 1.2;
  text-align: center;
  white-space: nowrap;
  pointer-events: none;
}
/* A sign whose place is in the window doesn't hang over either side of it. */
.sign.in-view { translate: clamp(2px - var(--x), -50%, 100vw - 2px - var(--x) - 100%) -50%; }
.sign:not(.afloat) b { display: block; }

.portrait, .keys { bottom: calc(100% - var(--controls-top) + 0.6rem); }

.portrait { left: 0.8rem; width: 18rem; font-size: 0.85rem; }
:is(.portrait, .result) h2 { margin: 0; color: #fff3d6; font: italic 600 1.1rem/1.4 Georgia, serif; }
:is(.portrait, .result) > button { position: absolute; top: 0.4rem; right: 0.4rem; }
.portrait p { margin: 0.1rem 0 0.5rem; }
.portrait dl { display: grid; grid-template-columns: auto 1fr; gap: 0.1rem 0.8rem; margin: 0; }
.portrait dd { display: flex; align-items: center; margin: 0; }
.portrait meter { width: 100%; }

.result {
  top: var(--heading-bottom);
  left: 50%;
  translate: -50%;
  width: min(23rem, 100% - 1rem);
  max-height: calc(var(--controls-top) - var(--heading-bottom) - 0.4rem);
  overflow-y: auto;
  border-color: #ffc53166;
  background: #0b1220;
  font-size: 0.85rem;
  outline: none;
}
.result dl { display: inline-flex; gap: 1rem; margin: 0.2rem 1rem 0.5rem 0; }
.result dl div { display: flex; align-items: baseline; gap: 0.3em; }
.result dd { margin: 0; font-weight: 600; }
.result :is(th, td) { height: auto; padding: 0.25rem 0.5rem; }
.result tbody tr:last-child { font-weight: 700; }
.result footer { display: flex; align-items: center; gap: 0.6rem; margin-top: 0.5rem; }
.result footer button { flex: none; }
.result p { margin: 0; color: var(--muted-foreground); font-size: 0.75rem; }

.crosshair {
  position: fixed;
  translate: -50% -50%;
  width: 1.4rem;
  height: 1.4rem;
  border: 2px solid white;
  box-shadow: 0 0 0 2px #0b1220, inset 0 0 0 2px #0b1220;
  pointer-events: none;
}
.crosshair.holding { border-color: #ffc531; }
.keys { right: 0.8rem; width: 16rem; font-size: 0.8rem; pointer-events: none; }

@media (max-width: 40rem) {
  .controls { gap: 0.2rem 0.7rem; padding-inline: 0.6rem; }
  .controls label { flex-basis: 20%; flex-direction: column; gap: 0; }
  .controls input { flex: none; width: 100%; }
  .keys { top: 7rem; bottom: auto; }
}

/* Below, a height of 35rem is `short_window` in src/camera.stet, so change the two together. */

/* Where the two cards could meet, the person's waits until the result is closed. */
@media (max-width: 62rem) and (max-height: 48rem), (max-height: 35rem) {
  main:has(.result) .portrait { display: none; }
}

/* On a phone that's held sideways, the bar is one row, and the result's table is beside its words. */
@media (max-height: 35rem) and (min-width: 35rem) {
  .controls { gap: 0 0.5rem; padding-inline: 0.5rem; }
  .controls label { flex: 1 1 3.4rem; flex-direction: column; gap: 0; font-size: 0.72rem; line-height: 1.2; }
  .controls input { flex: none; width: 100%; }
  .controls .icon { width: 2.25rem; min-width: 0; }
  .controls .trial { width: 9rem; }

  .result {
    display: grid;
    grid-template: auto auto auto 1fr / 14.5rem 1fr;
    column-gap: 0.8rem;
    width: min(35rem, 100% - 1rem);
    padding-block: 0.5rem;
  }
  .result > * { grid-column: 1; }
  .result > button { grid-area: 1 / 1 / 2 / 2; top: -0.3rem; right: 0; }
  .result > :has(table) { grid-area: 1 / 2 / -1; }
  .result .badge { justify-self: start; }
  .result :is(th, td) { padding: 0.1rem 0.4rem; line-height: 1.3; }
  .result footer { grid-row: 4; align-self: end; }
}
