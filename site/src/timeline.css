.timeline { display: flex; flex-wrap: wrap; align-items: center; gap: 0.5rem 0.8rem }

/* The width is held, so that the slider doesn't shift under the hand that drags it. */
h2 { flex: 0 0 16rem; font-size: 1.35rem; font-weight: 400; font-variant-caps: small-caps; white-space: nowrap }
.stops { display: flex; flex: 1 1 16rem; align-items: center; gap: 0.3rem }
.stops button { flex: none; width: 2rem; padding: 0 }
input { flex: 1; min-width: 0; margin: 0 0.2rem }
