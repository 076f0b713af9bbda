@import "stet/look";

@palette { color: #2c6652; gray: warm }

:root {
  --font-heading: "Iowan Old Style", "Palatino Linotype", Palatino, Georgia, "Liberation Serif", serif;
  --desk: #f1e9d8;
  --paper: #fffaf0;
  --ink: #33302e;
  --faint-ink: #6b6259;
  --rule: #dccfb8;
  --agrees: #15734f;
  --disagrees: #c2332a;
}

body, .desk { background: var(--desk); color: var(--ink) }

dialog { background: var(--paper) }
dialog h2 { font: 700 1.5rem var(--font-heading) }

.desk { display: grid; grid-template: auto minmax(0, 1fr) / minmax(0, 1fr); height: 100dvh; min-height: 36rem }
.desk > header { display: flex; flex-wrap: wrap; align-items: center; gap: 0.5rem 1.25rem; padding: 0.7rem 1rem }
.signpost { border-color: var(--rule); background: var(--paper); font-weight: 600 }
.far-name { color: var(--faint-ink); font-weight: 400 }
.commands { display: flex; gap: 0.1rem; margin-inline-start: auto }
.desk h1 { margin: 0; font: 700 1.6rem/1.1 var(--font-heading) }

.desk > main {
  display: grid;
  grid-template:
    "shelf scenery post" minmax(0, 1fr)
    "shelf scenery victory" auto
    / 7.75rem minmax(0, 1fr) clamp(19rem, 26vw, 24rem);
  gap: 0 0.75rem;
  padding: 0 0.75rem 0.75rem;
}

.shelf > h2, .post > h2 {
  margin: 0;
  color: var(--faint-ink);
  font: 600 0.75rem/1.5 var(--font-sans);
  letter-spacing: 0.06em;
}

.scenery { grid-area: scenery; display: flex; flex-direction: column; gap: 0.6rem }
.shelf { grid-area: shelf }
.post { grid-area: post }

/* The banner takes its room from the postcards, so that the model holds still. */
.victory { grid-area: victory }

@media (max-width: 900px) {
  .desk { height: auto }
  .desk > header { gap: 0.4rem; padding: 0.6rem 0.75rem }
  .desk h1 { flex: 1 0 75%; order: -2; font-size: 1.3rem }
  .desk h1:has(~ .share) { flex-basis: calc(100% - 10.5rem) }
  .share, .question { order: -1 }
  .signpost small, .commands button:not(.icon) svg { display: none }
  .signpost, .share, .commands button { padding-inline: 0.4rem; font-size: 0.8rem }
  .desk > main { display: flex; flex-direction: column; gap: 0.75rem }
  .scenery { display: contents }
  .lookout, .post { order: 1 }

  /* The picture has a row of buttons above it, and the tools below. */
  .desk > main {
    --button-height: 2rem;
    --controls-height: calc(2 * var(--button-height) + 2.95rem);
    --usual-height: clamp(14.75rem, min(105vw, 80svh) - 4.25rem, 31.75rem);
    --picture-height: var(--usual-height);
    --stage-height: calc(var(--picture-height) + var(--controls-height));
  }
}

/* Here a far mountain's name would take the header onto another row. */
@media (max-width: 600px), (min-width: 901px) and (max-width: 1150px) {
  .far-name { display: none }
}

@media (max-width: 900px) and (pointer: coarse) {
  .desk > main { --button-height: 2.75rem }
}

/* The stage and the banner stay at the top, and the skyline and the postcards scroll under them. */
@media (max-width: 900px) and (orientation: portrait) {
  .desk > main {
    /* The stage shrinks to leave room for a skyline, or for the banner and a postcard's sentences.
       Only a screen that's too short for the smallest stage loses the top of it. */
    --stage-room: calc(100svh - clamp(13.25rem, 36svh, 15rem));
    --stage-height: clamp(20rem, var(--stage-room), var(--usual-height) + var(--controls-height));
    --stage-bottom: min(var(--stage-height), var(--stage-room));

    /* A model that has shrunk fills its picture, so a notice's second line needs its own 1rem. */
    --picture-height: min(var(--usual-height), max(20rem, var(--stage-room)) - var(--controls-height) - 1rem);
    --covered: calc(var(--stage-bottom) + 0.75rem);
    overflow-anchor: none;
  }

  .desk > main:has(.victory) { --covered: calc(var(--stage-bottom) + 6rem) }
  .desk .stage, .victory { position: sticky; z-index: 1 }
  .desk .stage { top: calc(var(--stage-bottom) - var(--stage-height)); box-shadow: 0 0 0 1px var(--rule), 0 0 0 0.75rem var(--desk) }
  .victory { top: calc(var(--stage-bottom) + 0.75rem) }
  .lookout, .lookout *, .stamp { scroll-margin-block: var(--covered) 0.25rem }

  /* Otherwise a short page would scroll back when the banner goes, and move the model. */
  .post { min-height: calc(100lvh - var(--stage-bottom)) }
}

/* Here the banner's words take more lines. */
@media (max-width: 359px) and (orientation: portrait) {
  .desk > main:has(.victory) { --covered: calc(var(--stage-bottom) + 8.5rem) }
}
