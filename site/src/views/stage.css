.stage {
  position: relative;
  flex: 1;
  min-height: 0;
  overflow: hidden;
  border-radius: 1rem;
  background: linear-gradient(#b3d5e6, #e4eeea 55%, #f7f1df);
  box-shadow: 0 0 0 1px var(--rule);
}

/* The canvas stops short of the tools, so that they never cover the model. */
canvas { position: absolute; width: 100%; height: calc(100% - 4.25rem); touch-action: none; user-select: none; cursor: grab }
canvas:active { cursor: grabbing }

.camera { position: absolute; top: 0.6rem; right: 0.6rem; display: flex; gap: 0.4rem }
.camera button { border-color: transparent; background: rgb(255 250 240 / 0.8); font-size: 0.82rem }
.camera button[aria-pressed="true"] { background: var(--ink); color: var(--paper) }

@media (max-width: 900px) {
  .stage { flex: none; height: clamp(19rem, min(105vw, 80svh), 36rem) }
}
