.homecoming { grid-column: 1 / -1; padding: 16vh 0; text-align: center }
#returning { font-size: 1.05rem; font-style: italic }
#reached { color: var(--faded-ink); font-variant-caps: small-caps }
