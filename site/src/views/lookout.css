/* On a phone, style.css allows --skyline-height for this. */
.lookout { overflow: hidden; border-radius: 1rem; background: var(--paper); box-shadow: 0 0 0 1px var(--rule); container-type: inline-size }

.bar { display: flex; align-items: center; gap: 0.75rem; padding: 0 0.5rem 0 0.9rem }
.bar > button { flex: none; margin-inline-start: auto }
.bar :global([role="tablist"]) { min-width: 0; margin: 0; border: 0; box-shadow: none }
.lookout :global([role="tabpanel"]) { margin: 0; padding: 0 }
h2 { margin: 0; font: italic 1.05rem var(--font-heading); white-space: nowrap }

/* The height is the same with or without a view, so the model doesn't jump during a drag. */
.sketch { display: grid; grid-template: minmax(0, 1fr) auto / minmax(0, 1fr); height: clamp(9rem, 25vh, 16rem); margin: 0 }
p.sketch { place-items: center; padding: 1rem; color: var(--faint-ink) }

canvas { width: 100%; height: 100%; background: linear-gradient(#cfe4ec, #f7f1df 75%) }
figcaption { margin: 0; padding: 0.2rem 0.9rem; color: var(--faint-ink); font-size: 0.8rem }

/* Every building's name stays in sight. The heading goes first, and then a name takes two lines. */
@container (max-width: 42rem) {
  h2 { display: none }
}

@container (max-width: 29rem) {
  .bar { gap: 0.25rem; padding-inline: 0.6rem 0.25rem }
  .bar :global([role="tablist"]) { flex: 1; flex-wrap: wrap; gap: 0 0.7rem }
  .bar :global([role="tab"]) { flex: 1 1 0; min-width: min-content; max-width: max-content; padding-block: 0.3rem; font-size: 0.82rem; line-height: 1.1; white-space: normal }
}

@media (max-width: 600px) {
  .sketch { height: clamp(9rem, 21vh, 16rem) }
}
