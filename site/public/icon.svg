<svg xmlns="http://www.w3.org/2000/svg" viewBox="-28 -28 56 56" fill="none" stroke="#dc4a3a">
  <path stroke-width="5" d="M0 0V-22M0 0L21-7M0 0L13 18M0 0L-13 18M0 0L-21-7"/>
  <circle stroke-width="8" r="22"/>
  <circle stroke="none" fill="#e0b552" r="7"/>
</svg>
