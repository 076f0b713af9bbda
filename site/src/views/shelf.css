.shelf { display: flex; flex-direction: column; gap: 0.4rem; padding: 3px; overflow: auto }

.slice {
  position: relative;
  display: grid;
  flex: none;
  justify-content: center;
  justify-items: center;
  gap: 0;
  padding: 0.15rem 0 0.35rem;
  border: 1px solid var(--rule);
  border-radius: 0.7rem;
  background: var(--paper);
  box-shadow: 0 2px 4px rgb(80 60 30 / 0.14);
  line-height: 1.25;
  cursor: grab;
  user-select: none;
  touch-action: pan-y;
}

.slice canvas { width: 104px; height: 64px }
.slice strong { font-size: 0.82rem }
.slice small { color: var(--faint-ink); font-size: 0.72rem }
.slice.placed { border-style: dashed; border-color: #c4b596; background: none; box-shadow: none; cursor: pointer }
.slice.placed canvas { opacity: 0.5 }
.slice[aria-pressed="true"] { border: 1px solid var(--ink) }

/* This lies over the picture, since another line would push the model down on a phone. */
.pin { position: absolute; top: 0.2rem; right: 0.2rem; padding: 0 0.35rem; border-radius: 1rem; background: var(--ink); color: var(--paper) }

@media (max-width: 900px) {
  .shelf { flex-direction: row }
  h2 { display: none }
  .slice { width: 5.6rem; touch-action: pan-x }
  .slice canvas { width: 65px; height: 40px }
}
