@import "stet/look";

@palette { color: #2c6652; gray: warm }

:root {
  --font-heading: "Iowan Old Style", "Palatino Linotype", Palatino, Georgia, "Liberation Serif", serif;
  --desk: #f1e9d8;
  --paper: #fffaf0;
  --ink: #33302e;
  --faint-ink: #6b6259;
  --rule: #dccfb8;
  --agrees: #15734f;
  --disagrees: #c2332a;
}

body, .desk { background: var(--desk); color: var(--ink) }

dialog { background: var(--paper) }
dialog h2 { font: 700 1.5rem var(--font-heading) }

.desk { display: grid; grid-template: auto minmax(0, 1fr) / minmax(0, 1fr); height: 100dvh; min-height: 36rem }
.desk > header { display: flex; flex-wrap: wrap; align-items: center; gap: 0.5rem 1.25rem; padding: 0.7rem 1rem }
.signpost { border-color: var(--rule); background: var(--paper); font-weight: 600 }
.far-name { color: var(--faint-ink); font-weight: 400 }
.commands { display: flex; gap: 0.1rem; margin-inline-start: auto }
.desk h1 { margin: 0; font: 700 1.6rem/1.1 var(--font-heading) }

.desk > main {
  display: grid;
  grid-template:
    "shelf scenery post" minmax(0, 1fr)
    "shelf scenery victory" auto
    / 7.75rem minmax(0, 1fr) clamp(19rem, 26vw, 24rem);
  gap: 0 0.75rem;
  padding: 0 0.75rem 0.75rem;
}

.shelf > h2, .post > h2 {
  margin: 0;
  color: var(--faint-ink);
  font: 600 0.75rem/1.5 var(--font-sans);
  letter-spacing: 0.06em;
}

.scenery { grid-area: scenery; display: flex; flex-direction: column; gap: 0.6rem }
.shelf { grid-area: shelf }
.post { grid-area: post }

/* The banner takes its room from the postcards, so that the model holds still. */
.victory { grid-area: victory }

@media (max-width: 900px) {
  .desk { height: auto }
  .desk > header { gap: 0.4rem; padding: 0.6rem 0.75rem }
  .desk h1 { flex: 1 0 75%; order: -2; font-size: 1.3rem }
  .desk h1:has(~ .share) { flex-basis: calc(100% - 10.5rem) }
  .share, .question { order: -1 }
  .signpost small, .commands button:not(.icon) svg { display: none }
  .signpost, .share, .commands button { padding-inline: 0.4rem; font-size: 0.8rem }
  .desk > main { --column-gap: 0.75rem; display: flex; flex-direction: column; gap: var(--column-gap) }
  .scenery { display: contents }
  .lookout, .post { order: 1 }
}

/* Here a far mountain's name would take the header onto another row. */
@media (max-width: 600px), (min-width: 901px) and (max-width: 1150px) {
  .far-name { display: none }
}

/* The rest of this file sizes and places the stage, which holds the model's picture and its buttons.
   These are the heights that it allows for. If you make a part taller, change just its line here. */
.desk > main {
  --camera-height: 2.7rem;          /* Walk round and From above, with their margins. */
  --tools-height: 4.25rem;          /* The tools and one line of notice, with their margins. */
  --notice-line-height: 1rem;       /* A notice's second line. */
  --banner-height: 5.25rem;         /* A win's banner. */
  --narrow-banner-height: 7.75rem;  /* The banner under 360 wide, where its words take more lines. */
  --sentences-height: 7rem;         /* The four sentences of the longest postcard. */
  --skyline-height: 12.5rem;        /* The smallest skyline, with its bar of names. */
  --touch-extra: 0rem;              /* How much taller a row of buttons is for a finger. */
}

@media (pointer: coarse) {
  .desk > main { --touch-extra: 0.75rem }
}

/* In one column, the picture has the camera's buttons above it, where they can't hide a tall
   stack's cloud, and the tools below it. */
@media (max-width: 900px) {
  .desk > main {
    /* Together, the picture and the tools are about square, and leave a fifth of the screen free.
       They're kept from 19rem to 36rem tall. */
    --full-picture: calc(clamp(19rem, min(105vw, 80svh), 36rem) - var(--tools-height));
    --controls-height: calc(var(--camera-height) + var(--tools-height) + 2 * var(--touch-extra));
    --full-stage: calc(var(--full-picture) + var(--controls-height));
  }

  .desk > main .stage { flex: none; height: var(--full-stage) }
  #model { top: calc(var(--camera-height) + var(--touch-extra)); height: var(--full-picture) }
}

/* Held upright, the stage and the banner stay at the top, and the rest scrolls under them. */
@media (max-width: 900px) and (orientation: portrait) {
  .desk > main {
    /* Below the stage there has to be room for a skyline, or for the banner and a postcard's
       sentences. A taller screen gives 36% of its height, until a whole postcard fits. */
    --least-below: calc(var(--column-gap) + max(var(--skyline-height), var(--banner-height) + var(--sentences-height)));
    --whole-postcard-below: 15rem;
    --stage-room: calc(100svh - clamp(var(--least-below), 36svh, var(--whole-postcard-below)));

    /* The stage shrinks to that room, down to a least size. Any more is lost off the screen's top. */
    --least-stage: 20rem;
    --stage-limit: max(var(--least-stage), var(--stage-room));
    --stage-height: min(var(--full-stage), var(--stage-limit));

    /* These are measured from the top of the screen, once the page is scrolled. */
    --stage-bottom: min(var(--stage-height), var(--stage-room));
    --below-stage: calc(var(--stage-bottom) + var(--column-gap));
    overflow-anchor: none;
  }

  .desk > main .stage {
    position: sticky;
    top: calc(var(--stage-bottom) - var(--stage-height));
    z-index: 1;
    height: var(--stage-height);
    box-shadow: 0 0 0 1px var(--rule), 0 0 0 var(--column-gap) var(--desk);
  }

  /* A model that has shrunk fills its picture, so a notice's second line needs its own room. */
  #model { height: min(var(--full-picture), var(--stage-limit) - var(--controls-height) - var(--notice-line-height)) }
  .victory { position: sticky; top: var(--below-stage); z-index: 1 }

  /* Whatever is scrolled into sight stops below the stage, and below any banner. */
  .lookout, .lookout *, .stamp { scroll-margin-block: var(--below-stage) 0.25rem }
  main:has(.victory) :is(.lookout, .lookout *, .stamp) { scroll-margin-top: calc(var(--below-stage) + var(--banner-height)) }

  /* Otherwise a short page would scroll back when the banner goes, and move the model. */
  .post { min-height: calc(100lvh - var(--stage-bottom)) }
}

@media (max-width: 359px) and (orientation: portrait) {
  main:has(.victory) :is(.lookout, .lookout *, .stamp) { scroll-margin-top: calc(var(--below-stage) + var(--narrow-banner-height)) }
}
