/* On a phone, style.css allows --banner-height for this. */
.victory {
  display: flex;
  align-items: center;
  justify-content: space-between;
  gap: 0.5rem;
  padding: 0.5rem 0.7rem 0.5rem 0.9rem;
  border-radius: 0.8rem;
  background: var(--paper);
  box-shadow: 0 4px 18px rgb(90 40 30 / 0.28);
  animation: rise 0.5s ease-out;
}

h2 { margin: 0; font: 700 1.05rem/1.15 var(--font-heading) }
p { margin: 0; color: var(--faint-ink) }
button { flex: none }
strong { color: var(--agrees) }

.finale { display: flex; flex: 1 0 100%; align-items: center; justify-content: space-between; gap: 0.5rem }

/* On a phone the banner has to leave room for a postcard, so the button goes in its corner. */
@media (max-width: 900px) {
  .victory:has(.finale) { display: grid; grid-template: auto 1fr / minmax(0, 1fr) auto; gap: 0 0.5rem; min-height: 4.9rem; padding-block: 0.35rem }
  .victory:has(.finale) > [role="alert"] { grid-area: 1 / 1 / 2 / 3 }
  .victory:has(.finale) p, .finale strong { font-size: 0.85rem }
  .finale { display: contents }
  .finale strong { grid-area: 2 / 1; align-self: start }
  .finale button { grid-area: 1 / 2 / 3; align-self: end; padding-inline: 0.5rem }
}

@media (min-width: 901px) {
  .victory { flex-wrap: wrap }
}

@keyframes rise { from { opacity: 0 } }
