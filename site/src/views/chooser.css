.chooser { width: min(50rem, 94vw); max-width: none }
.range { display: grid; grid-template-columns: repeat(auto-fill, minmax(min(10rem, 40%), 1fr)); gap: 0.6rem }

.peak {
  display: grid;
  grid-template-columns: minmax(0, 1fr);
  justify-items: center;
  gap: 0.1rem;
  overflow: hidden;
  padding: 0 0 0.5rem;
  border: 1px solid var(--rule);
  border-radius: 0.7rem;
  text-align: center;
}

.peak:hover, .peak[aria-current="true"] { border-color: var(--ink) }
canvas { width: 100%; aspect-ratio: 3 / 2; margin-bottom: 0.2rem; background: linear-gradient(#b3d5e6, var(--paper)) }
strong { font: 700 1rem var(--font-heading) }
.rebuilt { display: flex; align-items: center; gap: 0.25rem; color: var(--agrees); font-weight: 600 }
