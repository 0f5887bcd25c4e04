figure { width: 15rem; margin: 0 }

svg {
  display: block;
  width: 100%;
  height: min(19rem, 40vh);
  border-block: 0.35rem solid #8a6230;
  border-radius: 0.2rem;
  background: repeating-linear-gradient(90deg, #12304c 0 3.4%, #1f4668 3.4% 4%);
}

figcaption { margin-top: 0.5rem; color: var(--mist); font-size: 0.78rem; line-height: 1.3 }
ul { display: grid; grid-template-columns: 1fr 1fr; gap: 0.1rem; margin: 0 0 0.4rem; padding: 0 }
li { display: flex; align-items: center; gap: 0.4rem; margin: 0 }
i { width: 1.4rem; height: 0.6rem; border-radius: 2px; background: currentColor }

.season-harvest { color: #62b043 }
.season-dry { color: #e3b23f }
.season-winds { color: #a583dc }
.season-rains { color: #2fa9c4 }
.ground { fill: currentColor }
.lost { fill: #f0402a }
.laid { fill: rgb(255 250 225 / 0.6) }

/* Here the picture goes under the summary, and has to leave room for its key. */
@media (max-width: 640px) and (orientation: portrait) {
  svg { height: min(19rem, 30vh) }
}
