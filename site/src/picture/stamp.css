/* It waits for the bite to land. */
.stamp { rotate: -7deg; animation: thump 0.2s 0.45s ease-in backwards; }
.spoiled { color: #b3241d; }
.finished { color: #23703a; }
.ground { fill: #fffdf6; opacity: 0.9; }
.border { fill: none; stroke: currentColor; stroke-width: 6; }
text { fill: currentColor; font: 700 54px var(--font-heading); letter-spacing: 4px; text-anchor: middle; }
@keyframes thump { from { scale: 2.2; opacity: 0; } }
