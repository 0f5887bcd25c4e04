.figures {
  grid-area: figures;
  justify-self: start;
  display: flex;
  flex-wrap: wrap;
  gap: 0.2em min(1.6em, 1.6vw);
  margin: 0;
  padding: 0.5em min(1.1em, 1.6vw);
  border-radius: 0.9em;
  background: var(--glass);
  line-height: 1.3;
}

dt {
  color: var(--mist);
  font-size: max(0.68em, 0.55rem);
  font-weight: 600;
  letter-spacing: 0.06em;
  text-transform: uppercase;
}

dd {
  display: flex;
  align-items: center;
  gap: 0.33em;
  height: 1.4em;
  margin: 0;
  font-size: 1.2em;
  font-weight: 700;
  font-variant-numeric: tabular-nums;
  white-space: nowrap;
}

dd small { color: var(--mist); font-size: max(0.67em, 0.65rem); font-weight: 500 }
#score dd { color: var(--straw) }
.short dd, .short dd small { color: #ffab98 }

.pips { display: inline-flex; gap: 0.16em }
.pips i { width: 0.62em; height: 0.33em; border-radius: 2px; background: rgb(255 255 255 / 0.25) }
.pips .filled { background: #8fd65a }
#mends .pips i { width: 1.1em; height: 0.46em }

.news { grid-area: news; display: flex; flex-wrap: wrap; justify-content: center; gap: 0.2em 0.4em }

.news p, .advice {
  padding: 0.25em 0.9em;
  border-radius: 1.1em;
  background: var(--glass);
  line-height: 1.25;
  text-align: center;
}

.news p { margin: 0; font-weight: 600; animation: announce 0.2s }
.news .tone-good { background: #17743f }
.news .tone-bad, .advice.tone-bad { background: #b32d1a }

/* The advice has only the water below the ruler, which on an upright phone holds two lines. */
.advice {
  position: absolute;
  inset: auto 0 min(1.1rem, 2vh);
  width: fit-content;
  max-width: calc(100% - 1.5rem);
  margin: 0 auto;
  font-size: clamp(0.8rem, min(2.7vh, 4vw), 1rem);
  pointer-events: none;
}

@keyframes announce { from { opacity: 0; scale: 0.85 } }

@media (max-width: 559px) and (orientation: portrait) {
  .figures { justify-self: stretch; justify-content: space-between; padding: 0.4em 0.8em }
  #season { flex-basis: 72% }
  .news p { padding: 0.05em 0.7em }
}

@media (max-height: 420px), (max-width: 340px) {
  .figures { padding-block: 2px }
  .news p, .advice { padding-block: 0 }
}

/* A turn with four or five lines of news packs them closer, where the sky is small. */
@media (max-height: 700px), (max-width: 380px) {
  .news.crowded { row-gap: 1px }
  .news.crowded p { padding-block: 0; line-height: 1.15 }
}

@media (max-height: 320px) {
  .news.crowded { row-gap: 0; font-size: 0.625rem }
  .news.crowded p { line-height: 1 }
}

/* Here the longest advice has to fit on one line. */
@media (max-height: 320px) and (max-width: 599px) {
  .advice { font-size: 0.75rem }
}
