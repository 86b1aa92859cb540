<svg xmlns="http://www.w3.org/2000/svg" viewBox="0 0 32 32">
  <rect x="2" y="23" width="28" height="5" rx="2" fill="#6b7479"/>
  <g transform="rotate(-20 4 23)">
    <path d="M4 21h23v3H4z" fill="#aab3b8"/>
    <path d="M3 22v-5q0-4 4-4h19q5 0 5 9z" fill="#d2342c"/>
    <path d="M20 16h7a3.5 3.5 0 0 1-7 0" fill="#fff"/>
  </g>
</svg>
