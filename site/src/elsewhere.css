#elsewhere { grid-column: 1 / -1; padding: 16vh 0; text-align: center }
p { margin-bottom: 0.8rem; font-size: 1.05rem; font-style: italic }
