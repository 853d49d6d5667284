.stage { position: relative; margin-top: 0.4rem }

/* The figure shrinks in a short window, so that its captions stay in sight. */
canvas {
  max-width: max(40rem, (100vh - 16rem) * 900 / 570);
  aspect-ratio: 900 / 570;
  margin: 0 auto;
  cursor: grab;
  touch-action: pan-y pinch-zoom;
}

canvas.over-wall { cursor: pointer }

.hint {
  position: absolute;
  top: 0.5rem;
  max-width: 10.5rem;
  color: var(--faded-ink);
  font-size: 0.9rem;
  font-style: italic;
  pointer-events: none;
}

.looking-back .hint { max-width: 17rem }
#keys { display: none }
canvas:focus-visible + .hint #keys { display: block }

.turn { position: absolute; bottom: 0.5rem; width: 2.3rem; height: 2.3rem; padding: 0; border-radius: 50% }
.turn.right { right: 0 }

.walls { display: flex; flex-wrap: wrap; justify-content: center; gap: 0 0.3rem }

.walls button {
  flex: 1 1 5.2rem;
  flex-direction: column;
  gap: 0.15rem;
  max-width: 6.8rem;
  height: auto;
  padding: 0.25rem 0.3rem 0.4rem;
  border: 0;
  font-size: 0.9rem;
}

.walls button[aria-current="true"] { color: var(--madder) }

progress, .room-for-bar { display: block; flex: none; width: 100%; height: 6px }
progress { border: 0; box-shadow: 0 0 0 1px; border-radius: 0; appearance: none; background: none }
progress::-webkit-progress-bar { height: 6px; background: none }
progress::-webkit-progress-value { height: 6px; border-radius: 0; background: #8a5a33; transition: none }
progress::-moz-progress-bar { border-radius: 0; background: #8a5a33 }

.happening { min-height: 2.9em; margin: 0.3rem 0; font-size: 1.05rem; font-style: italic; text-align: center }
.slice-mark { color: var(--madder) }
figcaption i { font-weight: 700 }
#promise { display: block; color: var(--madder) }

/* On a phone the slice comes straight after the walls, and this figure's key waits below it. */
@media (max-width: 40rem) {
  figure { display: contents }
  figcaption { order: 1; margin-top: 0.7rem; padding-top: 0.5rem; border-top: 1px solid var(--rule) }
  .stage { margin-top: 0; padding-top: 0.6rem }
  .looking-back .stage { padding-top: 1.6rem }
  .hint, .looking-back .hint { inset: 0.3rem 2.5rem auto; max-width: none; font-size: 0.8rem; line-height: 1.2; text-align: center }
  .turn { top: 0.4rem; bottom: auto }
  .walls { flex-wrap: nowrap; gap: 0 }
  .walls button { flex: 0 1 3.4rem; min-width: 0; padding: 0.1rem 0.2rem 0.3rem; font-size: 0.85rem; line-height: 1.1; white-space: normal; word-spacing: 3rem }
  .happening { min-height: 4.8em; margin: 0.2rem 0 0; font-size: 0.9rem; line-height: 1.2 }
  .looking-back .happening { min-height: 0 }
}

/* In high contrast the hint and the turning buttons go below the paper, onto the theme's ground. */
@media (forced-colors: active) {
  .stage, .looking-back .stage { display: grid; grid-template-columns: auto 1fr auto; align-items: center; gap: 0.4rem; padding-top: 0.4rem }
  canvas { grid-column: 1 / -1; max-width: max(40rem, (100vh - 19rem) * 900 / 570) }
  .hint, .looking-back .hint { position: static; max-width: none; text-align: center }
  .turn { position: static }
  .turn.left { grid-area: 2 / 1 }

  .walls button[aria-current="true"] { text-decoration: underline 2px; forced-color-adjust: auto }
  progress, .room-for-bar { height: 8px }
  progress { border: 1px solid; box-shadow: none; color: ButtonText; forced-color-adjust: none }
  progress::-webkit-progress-value { background: ButtonText }
  progress::-moz-progress-bar { background: ButtonText }
}
