<svg xmlns="http://www.w3.org/2000/svg" width="240" height="240">
  <!-- Specks the color of the paper, where the ink didn't take. -->
  <filter id="specks" x="0" y="0" width="1" height="1" color-interpolation-filters="sRGB">
    <feTurbulence type="fractalNoise" baseFrequency="0.75" numOctaves="2" stitchTiles="stitch"/>
    <feColorMatrix values="0 0 0 0 0.965  0 0 0 0 0.93  0 0 0 0 0.85  4.5 0 0 0 -2.5"/>
  </filter>
  <rect width="240" height="240" filter="url(#specks)" opacity="0.75"/>
</svg>
