<svg xmlns="http://www.w3.org/2000/svg" viewBox="-32 -34 64 64">
  <g fill="#d9582b"><circle cx="-22" cy="-13" r="9"/><circle cx="22" cy="-13" r="9"/></g>
  <circle r="20" fill="#fcd9bf"/>
  <path fill="#d9582b" d="M-21 0a21 22 0 0 1 42 0q-6 -5 -8 -11q-5 6 -11 1q-6 5 -14 0q-2 6 -9 10Z"/>
  <circle cx="-7" cy="1" r="2.5" fill="#2b2028"/>
  <path d="M4 2q3 -4 7 0M-5 11Q3 13 8 6" fill="none" stroke="#2b2028" stroke-width="2" stroke-linecap="round"/>
</svg>
