.stage { position: relative; margin-top: 0.4rem }

/* The figure shrinks in a short window, so that its captions stay in sight. */
canvas {
  max-width: max(40rem, (100vh - 16rem) * 900 / 570);
  aspect-ratio: 900 / 570;
  margin: 0 auto;
  cursor: grab;
  touch-action: pan-y pinch-zoom;
}

canvas.over-wall { cursor: pointer }

.hint {
  position: absolute;
  top: 0.5rem;
  max-width: 10.5rem;
  color: var(--faded-ink);
  font-size: 0.9rem;
  font-style: italic;
  pointer-events: none;
}

#keys { display: none }
canvas:focus-visible + .hint #keys { display: block }

.turn { position: absolute; bottom: 0.5rem; width: 2.3rem; height: 2.3rem; padding: 0; border-radius: 50% }
.turn.right { right: 0 }

.walls { display: flex; flex-wrap: wrap; justify-content: center; gap: 0 0.3rem }

.walls button {
  flex: 1 1 5.2rem;
  flex-direction: column;
  gap: 0.15rem;
  max-width: 6.8rem;
  height: auto;
  padding: 0.25rem 0.3rem 0.4rem;
  border: 0;
  font-size: 0.9rem;
}

.walls button[aria-current="true"] { color: var(--madder) }
.walls.at-rest progress { visibility: hidden }

progress { display: block; flex: none; width: 100%; height: 6px; border: 0; box-shadow: 0 0 0 1px; border-radius: 0; appearance: none; background: none }
progress::-webkit-progress-bar { height: 6px; background: none }
progress::-webkit-progress-value { height: 6px; border-radius: 0; background: #8a5a33; transition: none }
progress::-moz-progress-bar { border-radius: 0; background: #8a5a33 }

.happening { min-height: 2.9em; margin: 0.3rem 0; font-size: 1.05rem; font-style: italic; text-align: center }
.slice-mark { color: var(--madder) }
figcaption i { font-weight: 700 }
#promise { display: block; color: var(--madder) }

@media (max-width: 40rem) {
  .stage { display: flex; flex-direction: column-reverse }
  .hint { position: static; max-width: none; margin: 0.3rem 0; text-align: center }
  .turn { top: 2.5rem; bottom: auto }
  .walls button { flex-grow: 0; font-size: 0.85rem }
  .happening { min-height: 5.6em; font-size: 1rem }
}
