canvas { aspect-ratio: 900 / 570 }
