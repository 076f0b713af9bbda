.post { display: flex; flex-direction: column; gap: 0.6rem; padding: 3px 6px; overflow: auto }

.postcard {
  display: grid;
  flex: none;
  grid-template-columns: 1fr auto;
  align-items: center;
  gap: 0.35rem 0.7rem;
  padding: 0.55rem 0.7rem 0.65rem;
  border: 5px solid transparent;
  border-radius: 3px;
  background:
    linear-gradient(var(--paper) 0 0) padding-box,
    repeating-linear-gradient(-45deg, #d9776b 0 10px, var(--paper) 0 18px, #7299c4 0 28px, var(--paper) 0 36px) border-box;
  box-shadow: 0 2px 6px rgb(80 60 30 / 0.22);
  rotate: -0.5deg;
  transition: rotate 0.2s;
}

.postcard:nth-of-type(even) { rotate: 0.6deg }
.postcard:hover { rotate: 0deg }
.postcard p { margin: 0; color: #34486e; font: italic 1.02rem/1.25 var(--font-heading) }
.sender { white-space: nowrap }

ul { display: grid; grid-column: 1 / -1; gap: 0.25rem; margin: 0; padding: 0; list-style: none }
li { display: flex; align-items: center; gap: 0.45rem; margin: 0; font-size: 0.8rem; line-height: 1.25 }

.stamp {
  position: relative;
  display: block;
  padding: 2px 2px 0;
  border: 2px dotted #b9a988;
  border-radius: 0;
  background: white;
  font: 600 0.68rem/1.4 var(--font-sans);
  text-align: center;
  cursor: pointer;
}

.stamp:hover { border-color: var(--ink) }
.stamp canvas { display: block; width: 44px; height: 52px; background: linear-gradient(#b3d5e6, #e4eeea) }

/* A postcard is postmarked once it's true. */
.stamp::after {
  content: "TRUE" / "";
  position: absolute;
  top: -0.9rem;
  right: -1.1rem;
  display: grid;
  place-content: center;
  width: 2.6rem;
  height: 2.6rem;
  border: 3px double;
  border-radius: 50%;
  background: rgb(255 250 240 / 0.75);
  color: var(--agrees);
  font: 700 0.62rem var(--font-sans);
  opacity: 0;
  rotate: -16deg;
  scale: 1.6;
  transition: opacity 0.15s, scale 0.15s;
  pointer-events: none;
}

.true .stamp::after { opacity: 1; scale: 1 }

.agrees { --tone: var(--agrees) }
.disagrees { --tone: var(--disagrees) }
.waiting, .blocked { --tone: #9a9083 }

.mark {
  display: grid;
  flex: none;
  place-content: center;
  width: 1.15rem;
  height: 1.15rem;
  border-radius: 50%;
  background: var(--tone);
  color: white;
}

.mark :global(svg) { width: 0.8rem; height: 0.8rem; stroke-width: 3 }

.goal { margin: 0.2rem 0.5rem -0.4rem; font-size: 0.8rem; font-weight: 600 }
.legend { gap: 0.1rem; padding: 0.2rem 0.5rem; color: var(--faint-ink) }
.marks { display: flex; flex-wrap: wrap; gap: 0.2rem 0.7rem; margin-bottom: -0.6rem }
.lines li::before { content: ""; width: 1.6rem; border-top: 3px solid var(--tone) }
.lines .blocked::before { border-top-style: dotted }
