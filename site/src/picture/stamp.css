/* It waits for the bite to land. With reduced motion, it's off the paper from the first. */
.stamp { scale: 0.5; animation: retire 0.3s 1.4s ease-in-out backwards, thump 0.2s 0.45s ease-in backwards; }
.spoiled { color: #b3241d; }
.finished { color: #23703a; }
.ground { fill: #fffdf6; opacity: 0.9; }
.border { fill: none; stroke: currentColor; stroke-width: 6; }
text { fill: currentColor; font: 700 54px var(--font-heading); letter-spacing: 4px; text-anchor: middle; }
@keyframes thump { from { scale: 2.2; opacity: 0; } }
@keyframes retire { from { translate: var(--lands-x) var(--lands-y); rotate: -7deg; scale: 1; } }
