/* style.css allows --tools-height for these. */
.tools {
  position: absolute;
  inset: auto 0.5rem 0.6rem;
  display: grid;
  justify-items: center;
  gap: 0.3rem;
  text-align: center;
  container-type: inline-size;
}

p { margin: 0; padding: 0.1rem 0.7rem; border-radius: 1rem; color: var(--faint-ink); font-size: 0.88rem; line-height: 1.3 }
.notice { background: var(--ink); color: var(--paper) }

fieldset { display: flex; flex-flow: row nowrap; gap: 0.35rem; margin: 0; padding: 0; border: 0 }
fieldset button { background: var(--paper); font-size: 0.85rem; white-space: nowrap }

/* This is as wide as Unpin, so that the tools hold still. */
.pin { min-width: 6.2em }

@media (max-width: 480px) {
  p { font-size: 0.78rem }
}

/* The five tools have to keep to one row, or they'd cover the model. */
@container (max-width: 30rem) {
  fieldset { gap: 0.2rem }
  fieldset button { gap: 0.2rem; padding-inline: 0.3rem; font-size: 0.75rem }
  .pin { min-width: 5em }
}

@container (max-width: 21.5rem) {
  fieldset :global(svg) { display: none }
}
