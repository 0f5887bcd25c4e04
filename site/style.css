@import "stet/look";

@palette { color: #f0c659; gray: cool }

:root {
  --straw: #f7d57a;
  --mist: #c5dae6;
  --night: #0b2238;
  --glass: rgb(9 28 48 / 0.74);
  --tool: 2.6rem;
  --font-size: 16px;
  --font-heading: "Iowan Old Style", "Palatino Linotype", Palatino, Georgia, serif;
  background: var(--night);
}

main {
  position: fixed;
  inset: 0;
  overflow: hidden;
  color: white;
  user-select: none;
  -webkit-user-select: none;
  -webkit-tap-highlight-color: transparent;
}

canvas {
  position: absolute;
  inset: 0;
  width: 100%;
  height: 100%;
  touch-action: none;
}

/* The figures and the news have only the sky above the sliding mat, so they shrink with the window.
   A press on them goes through to the canvas, and lays the mat. */
.top {
  position: absolute;
  inset: 0.6em 0.6em auto;
  display: grid;
  grid-template: "figures tools" auto "news news" 1fr / 1fr auto;
  align-items: start;
  gap: 0.3em 0.5em;
  font-size: clamp(0.7rem, min(2.9vh, 1.8vw), 1rem);
  pointer-events: none;
}

h2 { font-family: var(--font-heading) }

dialog { background: var(--night) }

.segmented button, .second, .buttons button:not(.primary) { border-color: rgb(255 255 255 / 0.25); background: #1a3c5a }
.segmented { background: var(--glass) }
.segmented button[aria-pressed="false"] { border-color: transparent; background: none; color: var(--mist) }

canvas:focus { outline: none }

.tools { grid-area: tools; display: flex; gap: 0.4em; pointer-events: auto }

.tools button {
  width: var(--tool);
  height: var(--tool);
  border: 0;
  border-radius: 50%;
  background: var(--glass);
}

.tools button:hover { background: var(--night) }

@media (max-width: 559px) and (orientation: portrait) {
  .top { grid-template-areas: "figures tools" "news tools"; font-size: clamp(0.7rem, 2.3vh, 0.95rem) }
  .beside-figures { flex-direction: column }
}

@media (max-height: 420px), (max-width: 340px) {
  .top { --tool: 2.25rem; top: 3px; row-gap: 2px }
}
