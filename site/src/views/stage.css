/* On a phone, style.css sets the size and the place of the stage and its canvas. */
.stage {
  position: relative;
  flex: 1;
  min-height: 0;
  overflow: hidden;
  border-radius: 1rem;
  background: linear-gradient(#b3d5e6, #e4eeea 55%, #f7f1df);
  box-shadow: 0 0 0 1px var(--rule);
}

/* The sun sets on a finished mountain. */
.stage::before {
  content: "";
  position: absolute;
  inset: 0;
  background:
    radial-gradient(circle at 20% 19%, #fff6d5 2.2rem, rgb(255 226 160 / 0.7) 2.35rem, transparent 13rem),
    linear-gradient(#8d84c0, #f3a58f 28%, #fcd79c 55%, #fbecd0);
  opacity: 0;
  transition: opacity 1.2s;
}

.won::before { opacity: 1 }

/* The canvas stops short of the tools, so that they never cover the model. */
canvas { position: absolute; width: 100%; height: calc(100% - var(--tools-height)); touch-action: none; user-select: none; cursor: grab }
canvas:active { cursor: grabbing }

/* style.css allows --camera-height for these. */
.camera { position: absolute; top: 0.6rem; right: 0.6rem; display: flex; gap: 0.4rem }
.camera button { border-color: transparent; background: rgb(255 250 240 / 0.8); font-size: 0.82rem }
.camera button[aria-pressed="true"] { background: var(--ink); color: var(--paper) }
