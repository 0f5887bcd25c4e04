.help { width: 40rem }
header { display: flex; align-items: center; justify-content: space-between; margin-bottom: 0.6rem }
h2, p { margin: 0 }
ul { display: grid; gap: 0.8rem; margin: 1rem 0; padding: 0 }
li { display: flex; align-items: center; gap: 1rem; font-size: 0.93rem; line-height: 1.4 }
svg { flex: none; width: clamp(4rem, 18vw, 6rem); border-radius: 0.5rem; background: #2f7fb2 }
strong { color: var(--straw) }
