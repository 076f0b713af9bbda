.far-ranges { display: flex; flex-wrap: wrap; gap: 0.6rem 1.5rem; margin-top: 1rem; outline: none }
h3 { flex: 100%; margin: 0; font: 700 1.2rem var(--font-heading) }

ul { display: grid; flex: 1 1 22rem; grid-template-columns: repeat(3, minmax(0, 1fr)); gap: 0.6rem; margin: 0; padding: 0; list-style: none }
li { display: grid; align-content: start; gap: 0.1rem; margin: 0; text-align: center }
li button { margin-bottom: 0.2rem; padding-inline: 0.2rem; border-color: var(--rule); background: var(--desk) }
li button, strong { font: 700 1rem var(--font-heading) }
.rebuilt { color: var(--agrees); font-weight: 600 }

form { display: grid; flex: 1 1 15rem; grid-template-columns: auto minmax(0, 1fr) auto; place-content: start stretch; align-items: end; gap: 0.3rem 0.4rem; margin: 0 }
p { grid-column: 1 / -1; margin: 0; color: var(--disagrees); font-size: 0.85rem }
form button { align-self: end }
