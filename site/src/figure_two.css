canvas { max-width: 24rem; aspect-ratio: 320 / 340; margin: 0 auto 0.4rem }
