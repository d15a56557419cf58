<svg xmlns="http://www.w3.org/2000/svg" viewBox="-16 -16 32 32">
  <circle r="14.5" fill="#1b2422" stroke="#e6b655" stroke-width="3"/>
  <path d="M -5 11 V -6 L 0 -12 L 5 -6 V 11 Z" fill="#f7eeda" transform="rotate(35)"/>
</svg>
