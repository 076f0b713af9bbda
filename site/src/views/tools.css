.tools {
  position: absolute;
  inset: auto 0.5rem 0.6rem;
  display: grid;
  justify-items: center;
  gap: 0.3rem;
  text-align: center;
}

p { margin: 0; padding: 0.1rem 0.7rem; border-radius: 1rem; color: var(--faint-ink); font-size: 0.88rem; line-height: 1.3 }
.notice { background: var(--ink); color: var(--paper) }

fieldset { display: flex; flex-flow: row nowrap; gap: 0.35rem; margin: 0; padding: 0; border: 0 }
fieldset button { background: var(--paper); font-size: 0.85rem; white-space: nowrap }

@media (max-width: 480px) {
  p { font-size: 0.78rem }
  fieldset button { gap: 0.2rem; padding-inline: 0.4rem; font-size: 0.75rem }
}
