@import "stet/look";

@palette { color: #a53822; gray: warm }

:root {
  --paper: #f0e4c4;
  --ink: #33241a;
  --faded-ink: #6b543c;
  --rule: #33241a55;
  --madder: #a53822;
  --ochre: #dfb56f;
  --indigo: #35507a;
  --radius: 1px;
  --font-size: 16px;
  --font-sans: "Iowan Old Style", "Palatino Linotype", Palatino, Georgia, "Liberation Serif", serif;
  --font-heading: var(--font-sans);
}

body {
  min-height: 100vh;
  color: var(--ink);
  background: url(/grain.png), radial-gradient(ellipse at 45% 40%, #f5ebd0 40%, #e9d8ae) var(--paper);
  font-variant-numeric: oldstyle-nums;
  line-height: 1.38;
}

.plate {
  display: grid;
  grid-template-columns: minmax(0, 1fr) 21.5rem;
  gap: 0 1.5rem;
  max-width: 86rem;
  margin: 0 auto;
  padding: 1rem 2rem 2rem;
  background: none;
  color: var(--ink);
}

.plate > header,
.plate > footer {
  display: flex;
  flex-wrap: wrap;
  grid-column: 1 / -1;
  align-items: baseline;
  justify-content: space-between;
  gap: 0.2rem 2rem;
}

.plate > header {
  margin-bottom: 0.75rem;
  padding-bottom: 0.3rem;
  border-bottom: 3px double var(--ink);
}

.plate > footer {
  margin-top: 1rem;
  padding-top: 0.7rem;
  border-top: 1px solid var(--ink);
}

.plate > footer > p { flex: 1 1 20rem; color: var(--faded-ink); font-size: 0.9rem }
#keeping { display: block }
.plate > header p { font-style: italic }

h1 {
  font-size: clamp(1.35rem, 5.5vw, 1.9rem);
  font-weight: 400;
  letter-spacing: 0.12em;
  text-transform: uppercase;
  text-shadow: 1.5px 1px 0 #cf8f4566;
}

#lost { grid-column: 1 / -1; margin-bottom: 0.6rem; color: var(--faded-ink); font-style: italic }

.margin { display: flex; flex-direction: column; padding-left: 1.5rem; border-left: 1px solid var(--rule) }

figure, h1, h2, h3, p { margin: 0 }
canvas { display: block; width: 100% }
figcaption { color: var(--ink); font-size: 0.95rem }
figcaption b { font-variant-caps: small-caps; letter-spacing: 0.04em }

dialog { border: 1px solid var(--ink); background: url(/grain.png) var(--paper); color: var(--ink) }

button {
  padding-inline: 0.7rem;
  border: 1px solid var(--ink);
  background: none;
  box-shadow: none;
  color: var(--ink);
  font-size: 0.95rem;
  font-weight: 400;
}

button:hover:enabled { background-color: #dfb56f55 }
button.primary { background: linear-gradient(var(--ochre), var(--ochre)) 2px 2px no-repeat }

@media (max-width: 62rem) {
  .plate { grid-template-columns: minmax(0, 1fr); padding: 0.75rem 0.9rem 1.5rem }
  .margin { margin-top: 1rem; padding: 0.5rem 0 0; border-top: 1px solid var(--rule); border-left: 0 }
}

@media (max-width: 40rem) {
  .plate { padding-top: 0.4rem }
  .plate > header { row-gap: 0; margin-bottom: 0.4rem; padding-bottom: 0.1rem }
  .plate > header p { font-size: 0.9rem }
  .plate > footer { order: 2 }
  .body { display: contents }
  .margin { margin-top: 0; padding-top: 0; border-top: 0 }
}

/* In high contrast the page takes the theme's colors, and only the figures keep their paper. */
@media (forced-colors: active) {
  body, dialog { background: Canvas }
  button svg { stroke-width: 3 }
  canvas { background: url(/grain.png) var(--paper); forced-color-adjust: none; outline-color: Highlight }
}
