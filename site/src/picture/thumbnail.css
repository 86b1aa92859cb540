svg { width: 100%; max-height: 5.2rem; aspect-ratio: 7 / 5; }
.leather { fill: #2c5a49; }
.page { fill: var(--paper); stroke: var(--ink); stroke-width: 0.07; }
.mug { fill: #54321d; stroke: #f7f3ea; stroke-width: 0.16; }
.eraser { fill: #f29aa3; }
.arm { stroke: #d2342c; stroke-width: 0.6; stroke-linecap: round; }
