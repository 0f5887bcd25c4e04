.figures {
  display: flex;
  flex-wrap: wrap;
  gap: 0.4rem 1.6rem;
  margin: 0;
  padding: 0.5rem 1.1rem;
  border-radius: 0.9rem;
  background: var(--glass);
}

dt {
  color: var(--mist);
  font-size: 0.68rem;
  font-weight: 600;
  letter-spacing: 0.06em;
  text-transform: uppercase;
}

dd {
  display: flex;
  align-items: center;
  gap: 0.4rem;
  height: 1.7rem;
  margin: 0;
  font-size: 1.2rem;
  font-weight: 700;
  font-variant-numeric: tabular-nums;
  white-space: nowrap;
}

dd small { color: var(--mist); font-size: 0.8rem; font-weight: 500 }
#kept dd { color: var(--straw) }
.short dd, .short dd small { color: #ffab98 }

.pips { display: inline-flex; gap: 3px }
.pips i { width: 0.75rem; height: 0.4rem; border-radius: 2px; background: rgb(255 255 255 / 0.25) }
.pips .filled { background: #8fd65a }
#mends .pips i { width: 1.3rem; height: 0.55rem }

.news, .advice { position: absolute; inset-inline: 0; pointer-events: none; text-align: center }

.news {
  top: 5.2rem;
  display: flex;
  flex-wrap: wrap;
  justify-content: center;
  gap: 0.4rem;
  padding-inline: 0.75rem;
}

.news p, .advice { padding: 0.35rem 1rem; border-radius: 1.1rem; background: var(--glass) }
.news p { margin: 0; font-weight: 600; animation: announce 0.2s }
.news .tone-good { background: #17743f }
.news .tone-bad, .advice.tone-bad { background: #b32d1a }

.advice { bottom: 1.1rem; width: fit-content; max-width: calc(100% - 1.5rem); margin: 0 auto }

@keyframes announce { from { opacity: 0; scale: 0.85 } }

@media (max-width: 760px) and (orientation: portrait) {
  .figures { flex: 1; justify-content: space-between; gap: 0.3rem 0.9rem; padding-inline: 0.8rem }
  #season { flex-basis: 60% }
  dd { font-size: 1.05rem }
  .news { top: 9.6rem; font-size: 0.85rem }
}

@media (max-height: 520px) {
  .figures { gap: 0.2rem 1rem; padding: 0.2rem 0.8rem }
  dd { height: 1.3rem; font-size: 0.95rem }
  .news { top: 3.7rem }
  .news p, .advice { padding: 0.1rem 0.7rem; font-size: 0.8rem }
  .advice { bottom: 0.4rem }
}
