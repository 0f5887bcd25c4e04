@import "stet/look";

@palette { color: #f0c659; gray: cool }

:root {
  --straw: #f7d57a;
  --mist: #c5dae6;
  --night: #0b2238;
  --glass: rgb(9 28 48 / 0.74);
  --font-size: 16px;
  --font-heading: "Iowan Old Style", "Palatino Linotype", Palatino, Georgia, serif;
  background: var(--night);
}

main {
  position: fixed;
  inset: 0;
  overflow: hidden;
  color: white;
  user-select: none;
  -webkit-user-select: none;
  -webkit-tap-highlight-color: transparent;
}

canvas {
  position: absolute;
  inset: 0;
  width: 100%;
  height: 100%;
  touch-action: none;
}

/* A press on the figures goes through to the canvas, and lays the mat. */
.top {
  position: absolute;
  inset: 0.6rem 0.6rem auto;
  display: flex;
  align-items: start;
  justify-content: space-between;
  gap: 0.5rem;
  pointer-events: none;
}

h2 { font-family: var(--font-heading) }

dialog { background: var(--night) }

button:not(.primary, .link, .icon) { border-color: rgb(255 255 255 / 0.25); background: #1a3c5a }
.segmented { background: var(--glass) }
.segmented button[aria-pressed="false"] { border-color: transparent; background: none; color: var(--mist) }

canvas:focus { outline: none }

.tools { display: flex; gap: 0.4rem; margin-inline-start: auto; pointer-events: auto }
.tools button { width: 2.6rem; height: 2.6rem; border: 0; border-radius: 50%; background: var(--glass) }
.tools button:hover { background: var(--night) }

@media (max-width: 760px) and (orientation: portrait) {
  .beside-figures { flex-direction: column }
}
