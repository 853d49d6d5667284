canvas { max-width: 24rem; aspect-ratio: 320 / 340; margin: 0 auto 0.4rem; cursor: crosshair }
.hint { color: var(--faded-ink); font-size: 0.85rem; font-style: italic; text-align: center }

/* In a short window, the note on the coat comes before the caption, so that it stays in sight. */
@media (max-height: 48rem) {
  figure { display: contents }
  figcaption { order: 1; margin-top: 0.5rem }
}

/* On a phone the slice takes what the mosque leaves of the first screen. */
@media (max-width: 40rem) {
  figure { display: contents }
  canvas { order: -1; max-width: clamp(17.5rem, (100svh - 17rem - 60vw) * 320 / 340, 24rem) }
}

/* In high contrast the turning buttons have a row of their own, which leaves less. */
@media (forced-colors: active) and (max-width: 40rem) {
  canvas { max-width: clamp(15rem, (100svh - 20rem - 60vw) * 320 / 340, 24rem) }
}
