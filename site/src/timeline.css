.timeline { display: flex; flex-wrap: wrap; align-items: center; gap: 0.5rem 0.8rem }

/* The width is held, so that the slider doesn't shift under the hand that drags it. */
h2 { flex: 0 0 16rem; font-size: 1.35rem; font-weight: 400; font-variant-caps: small-caps; white-space: nowrap }
.stops { display: flex; flex: 1 1 16rem; align-items: center; gap: 0.3rem }
.stops button { flex: none; width: 2rem; padding: 0 }
input { flex: 1; min-width: 0; margin: 0 0.2rem }

@media (max-width: 40rem) {
  .timeline { gap: 0.3rem }
  h2 { flex: 1 1 0; font-size: clamp(1rem, 5vw, 1.35rem) }
  .stops { flex-basis: 100%; order: 1 }
  .timeline > button { padding-inline: 0.4rem; font-size: 0.9rem }
}
