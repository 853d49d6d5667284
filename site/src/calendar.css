.calendar { display: flex; flex-wrap: wrap; align-items: center; gap: 0.5rem 1.1rem }
h2 { min-width: 5.2rem; font-size: 1.35rem; font-weight: 400; font-variant-caps: small-caps }
.controls { display: flex; gap: 0.4rem }
.pause { min-width: 4.4rem }

.seasons {
  position: relative;
  display: flex;
  flex: 1 1 14rem;
  color: var(--faded-ink);
  font-size: 0.85rem;
  font-style: italic;
  text-align: center;
}

.seasons span { padding-bottom: 0.1rem; border-bottom: 5px solid var(--ochre) }
.seasons .rains { flex: 1; border-color: var(--indigo); color: var(--indigo) }

.today {
  position: absolute;
  bottom: -6px;
  width: 11px;
  height: 10px;
  background: var(--ink);
  clip-path: polygon(50% 0, 100% 100%, 0 100%);
  translate: -50%;
}

@media (max-width: 40rem) {
  .calendar { row-gap: 0.4rem }
  .controls { flex: 1 1 100%; flex-wrap: wrap; gap: 0.3rem }
  .controls button { flex: 1 1 auto; padding-inline: 0.3rem; font-size: 0.9rem }
  .pause { min-width: 3.6rem }
}

/* In high contrast the seasons and the mark are all one color, so they differ by shape. */
@media (forced-colors: active) {
  .seasons { margin-bottom: 0.4rem }
  .seasons .rains { border-bottom-style: double }
  .today { bottom: -10px; background: CanvasText }
}
