.base { fill: #1b2226; }
.steel { fill: #aab3b8; }
.shade { fill: #06150f; opacity: 0.28; }
.shell, .lid { fill: #d2342c; }
.maker { fill: #ffd9d2; font: italic 700 17px var(--font-heading); opacity: 0.85; }
.gleam { fill: none; stroke: #ff8d7e; stroke-width: 4; stroke-linecap: round; opacity: 0.8; }
.throat { fill: #2a1213; }
.fangs { fill: #f4f7f8; }
.eye { fill: #fffdf6; }
.pupil { fill: #23181a; }
.lash { stroke: #6e1411; stroke-width: 3; stroke-linecap: round; }

.jaws rect { fill: #d2342c; fill-opacity: 0.1; stroke: #e5463c; stroke-width: 4; stroke-dasharray: 11 8; }
.jaws circle { fill: #23181a; stroke: #fff; stroke-width: 2.5; }
.jaws text { fill: #fff; font: 700 26px var(--font-sans); text-anchor: middle; }

/* As the count runs down, the head draws back, the mouth opens and the eyes widen. */
.due-in-3 { --back: -72px; --gape: -13px; --lids: 2px; }
.due-in-2 { --back: -86px; --gape: -4px; --lids: -2px; }
.due-in-1 { --back: -104px; --gape: 12px; --lids: -7px; }
.due-in-1 .jaws rect { fill-opacity: 0.25; stroke-dasharray: none; }
.due-in-1 .jaws circle { fill: var(--primary); }

/* It dozes off over a finished desk, and a spoiled one is the only thing that wakes it up. */
.finished { --lids: 13px; }
.spoiled { --lids: -14px; --gape: -2px; }
.snore {
  fill: #fffdf6;
  stroke: #23181a;
  stroke-width: 6;
  paint-order: stroke;
  font: italic 700 32px var(--font-heading);
  animation: drift 1.6s ease-in-out infinite alternate;
}
@keyframes drift { to { translate: 6px -12px; } }

.reach { translate: 0 var(--back); }
.mouth { translate: 0 var(--gape); }
.lid, .lash { translate: 0 var(--lids); }
.reach, .mouth, .lid, .lash { transition: translate 0.25s ease-out; }

.biting .reach { animation: lunge 0.6s; }
.biting .mouth { animation: snap 0.6s; }
.biting :is(.lid, .lash) { animation: wince 0.6s; }
@keyframes lunge {
  0% { translate: 0 -104px; }
  18% { translate: 0 -114px; animation-timing-function: ease-in; }
  36%, 58% { translate: 0 6px; }
}
@keyframes snap { 0%, 28% { translate: 0 14px; } 38%, 60% { translate: 0 -22px; } }
@keyframes wince { 0%, 25% { translate: 0 -12px; } 38%, 60% { translate: 0 10px; } }
