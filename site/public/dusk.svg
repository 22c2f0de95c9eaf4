<svg xmlns="http://www.w3.org/2000/svg" viewBox="0 0 1000 200">
  <!-- Stars -->
  <path stroke="#fff" stroke-opacity=".55" stroke-width="1.6" stroke-linecap="round"
    d="M62 58h0M140 42h0M205 76h0M298 50h0M372 70h0M455 40h0M540 64h0M618 46h0M702 72h0M771 42h0M962 60h0"/>
  <!-- Hills -->
  <path fill="#5a2f45" d="M0 168q90-26 190-8t210-6 230 8 200 0 170-6v44H0z"/>
  <path fill="#24141f" d="M0 180q140-16 300-4t340 0 360-4v28H0z"/>
  <!-- A windmill, a barn and two oaks -->
  <g stroke="#24141f" fill="none">
    <path stroke-width="1.6" d="M62 178l8-62 8 62M64 162l12-12H66l8-14M70 116h19"/>
    <circle cx="70" cy="116" r="8" stroke-width="11" stroke-dasharray="2.6 1.6"/>
  </g>
  <g fill="#24141f">
    <path d="M85 116l10-5v10zM104 176v-18l6-10 14-6 14 6 6 10v18zM712 180v-16h3v16zM738 180v-12h2v12z"/>
    <path d="M700 167a7 7 0 0 1 2-13 11 10 0 0 1 21-1 7 7 0 0 1 3 14zM732 171a5 5 0 0 1 1-9 6 6 0 0 1 12 0 5 5 0 0 1 1 9z"/>
  </g>
  <!-- The porch lights -->
  <path fill="none" stroke="#0d0912" stroke-width="1.5" d="M0 2q125 30 250 0 125 30 250 0 125 30 250 0 125 30 250 0"/>
  <g stroke="#ffd98f" stroke-linecap="round">
    <g stroke-width="5">
      <path id="bulbs" d="M42 14h0M125 21h0M208 14h0M292 14h0M375 21h0M458 14h0M542 14h0M625 21h0M708 14h0M792 14h0M875 21h0M958 14h0"/>
    </g>
    <use href="#bulbs" stroke-width="15" stroke-opacity=".14"/>
  </g>
</svg>
