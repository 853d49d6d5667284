/* The height is held, so that the page doesn't jump as the pointer crosses the coats. */
section { min-height: 16rem; margin-top: 0.7rem; padding-top: 0.5rem; border-top: 1px solid var(--rule); font-size: 0.95rem }
section:focus { outline: none }
header { display: flex; align-items: center; gap: 0.3rem }
header button { width: 2rem; padding: 0 }
h2 { flex: 1; color: var(--madder); font-size: 1.1rem; font-weight: 400; font-variant-caps: small-caps; letter-spacing: 0.03em }
p { margin-top: 0.4rem }
#measure { font-style: italic }
.link { padding: 0; border: 0; color: var(--madder); text-decoration: underline }
