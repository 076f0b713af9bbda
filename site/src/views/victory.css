.victory {
  display: flex;
  align-items: center;
  justify-content: space-between;
  gap: 0.5rem;
  padding: 0.5rem 0.7rem 0.5rem 0.9rem;
  border-radius: 0.8rem;
  background: var(--paper);
  box-shadow: 0 4px 18px rgb(90 40 30 / 0.28);
  animation: rise 0.5s ease-out;
}

h2 { margin: 0; font: 700 1.05rem/1.15 var(--font-heading) }
p { margin: 0; color: var(--faint-ink) }
button { flex: none }
strong { color: var(--agrees) }

@media (min-width: 901px) {
  .victory { flex-wrap: wrap }
}

@keyframes rise { from { opacity: 0 } }
