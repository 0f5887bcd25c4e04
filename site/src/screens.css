.title {
  position: absolute;
  inset: 0;
  display: grid;
  grid-template-rows: minmax(min-content, 36%) 1fr minmax(min-content, 25%);
  place-items: center;
  padding-inline: 1rem;
  text-align: center;
}

h1 {
  width: fit-content;
  margin: 0 auto;
  color: #fff6dc;
  font-size: clamp(2rem, min(10vw, 11vh), 5.5rem);
  line-height: 1.05;
  text-shadow: 0 0.04em 0 #17457e, 0 0.08em 0.5em rgb(10 40 90 / 0.5);
}

hgroup p {
  width: fit-content;
  margin: 0.7rem auto 0;
  padding: 0.3rem 1rem;
  border-radius: 1.1rem;
  background: rgb(9 38 78 / 0.6);
  color: white;
  font-size: clamp(0.85rem, min(2.5vh, 4vw), 1.15rem);
}

.choices, .buttons { display: flex; flex-wrap: wrap; align-items: center; gap: 0.6rem }
.choices { grid-row: 3; justify-content: center; gap: min(0.6rem, 1.4vh) 1rem; margin-bottom: 0.3rem }
.choices p { flex-basis: 100%; margin: 0; color: var(--mist) }
.kept { display: flex; flex-wrap: wrap; flex-basis: 100%; justify-content: center; align-items: center; gap: inherit }
.kept p { flex-basis: auto; padding: 0.1rem 0.8rem; border-radius: 1rem; background: var(--glass); color: white }
.second { padding-inline: 1.5rem }
.big { height: 3.2rem; padding-inline: 3rem; border-radius: 1.6rem; font-size: 1.3rem; font-weight: 700 }

.paused { width: fit-content }
.paused h2, .paused p { margin-block: 0 1rem }

.ending {
  position: absolute;
  inset: 0;
  display: flex;
  flex-wrap: wrap;
  justify-content: center;
  align-items: center;
  gap: 1.2rem 2rem;
  width: fit-content;
  height: fit-content;
  max-width: calc(100% - 1.5rem);
  max-height: calc(100% - 1rem);
  margin: auto;
  padding: 1.5rem;
  overflow: auto;
  border-radius: 1.2rem;
  background: var(--night);
  box-shadow: 0 1rem 3rem rgb(0 0 0 / 0.4);
  animation: surface 0.5s both;
}

.summary { display: grid; gap: 0.6rem; width: 19rem }
.summary p { margin: 0; color: var(--mist) }
.summary h2 { margin: 0; color: var(--straw); font-size: 2.1rem; line-height: 1.1 }
.summary .new { color: #a5ec70; font-weight: 700 }
.summary .link { justify-self: start }
.summary .notice { min-height: 1.3rem; font-size: 0.85rem; user-select: text; -webkit-user-select: text }
.summary .buttons { margin-top: 0.6rem }

/* Here the name is too wide to go beside the buttons. */
@media (max-width: 760px) and (min-height: 421px) {
  hgroup { margin-top: 3.2rem }
}

@media (max-width: 640px) {
  .ending { top: 3.2rem; max-height: calc(100% - 4rem); gap: 0.4rem; padding: 1.2rem }
}

@keyframes surface { from { opacity: 0; translate: 0 1rem } }
