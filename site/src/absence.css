#absence { grid-column: 1 / -1; padding: 16vh 0; text-align: center }
#elsewhere, #returning { font-size: 1.05rem; font-style: italic }
#elsewhere { margin-bottom: 0.8rem }
#reached { color: var(--faded-ink); font-variant-caps: small-caps }
