<svg xmlns="http://www.w3.org/2000/svg" viewBox="0 0 1920 1080">
  <!-- A stand-in for footage: someone being interviewed at dusk, with a town out of focus behind. -->
  <defs>
    <linearGradient id="dusk" x2="0.2" y2="1">
      <stop stop-color="#1f3557"/><stop offset="0.5" stop-color="#526a8e"/><stop offset="0.78" stop-color="#77738f"/><stop offset="1" stop-color="#4b516d"/>
    </linearGradient>
    <radialGradient id="sun"><stop stop-color="#ffc48a"/><stop offset="0.4" stop-color="#f08f6e" stop-opacity="0.55"/><stop offset="1" stop-color="#f08f6e" stop-opacity="0"/></radialGradient>
    <radialGradient id="warm"><stop offset="0.8" stop-color="#ffd9a0" stop-opacity="0.22"/><stop offset="1" stop-color="#ffd9a0" stop-opacity="0"/></radialGradient>
    <radialGradient id="cool"><stop offset="0.8" stop-color="#a9dcff" stop-opacity="0.14"/><stop offset="1" stop-color="#a9dcff" stop-opacity="0"/></radialGradient>
    <linearGradient id="figure" gradientUnits="userSpaceOnUse" x1="1000" y1="900" x2="1700" y2="300"><stop stop-color="#262b42"/><stop offset="1" stop-color="#3b3550"/></linearGradient>
  </defs>
  <rect width="1920" height="1080" fill="url(#dusk)"/>
  <ellipse cx="1560" cy="600" rx="1000" ry="620" fill="url(#sun)"/>
  <g fill="url(#warm)">
    <circle cx="190" cy="520" r="74"/><circle cx="300" cy="580" r="52"/><circle cx="560" cy="490" r="88"/><circle cx="770" cy="590" r="60"/>
    <circle cx="930" cy="450" r="70"/><circle cx="1720" cy="420" r="84"/><circle cx="1830" cy="560" r="58"/>
  </g>
  <g fill="url(#cool)">
    <circle cx="90" cy="400" r="60"/><circle cx="410" cy="420" r="66"/><circle cx="660" cy="550" r="72"/><circle cx="800" cy="330" r="46"/><circle cx="1010" cy="560" r="54"/>
  </g>
  <g fill="url(#figure)">
    <circle cx="1400" cy="232" r="78"/>
    <ellipse cx="1340" cy="410" rx="148" ry="182" transform="rotate(5 1340 410)"/>
    <path d="M1272 540h146c0 90 20 120 150 160 130 40 170 170 190 380H940c20-210 56-338 184-378 130-42 148-72 148-162z"/>
  </g>
</svg>
