canvas { max-width: 24rem; aspect-ratio: 320 / 340; margin: 0 auto 0.4rem; cursor: crosshair }
.hint { color: var(--faded-ink); font-size: 0.85rem; font-style: italic; text-align: center }
