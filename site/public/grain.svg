<svg xmlns="http://www.w3.org/2000/svg" width="260" height="260">
  <filter id="grain" x="0" y="0" width="1" height="1">
    <feTurbulence type="fractalNoise" baseFrequency="0.75" numOctaves="3" stitchTiles="stitch"/>
    <feColorMatrix values="0 0 0 0 0.2  0 0 0 0 0.1  0 0 0 0 0.02  0.42 0 0 0 -0.17"/>
  </filter>
  <rect width="260" height="260" filter="url(#grain)"/>
</svg>
