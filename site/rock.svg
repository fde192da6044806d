<svg xmlns="http://www.w3.org/2000/svg" width="720" height="720">
  <filter id="grain" x="0" y="0" width="100%" height="100%">
    <feTurbulence type="turbulence" baseFrequency="0.004 0.012" numOctaves="5" seed="4" stitchTiles="stitch"/>
    <feDiffuseLighting surfaceScale="9" lighting-color="#6f82b8">
      <feDistantLight azimuth="250" elevation="22"/>
    </feDiffuseLighting>
  </filter>
  <rect width="720" height="720" filter="url(#grain)" opacity="0.13"/>
</svg>
