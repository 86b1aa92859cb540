.board { display: block; width: 100%; user-select: none; touch-action: none; }
.board > :global(:not(.sheet)) { pointer-events: none; }
.board:active :global(.sheet) { cursor: grabbing; }

.underside { fill: #6d4523; }
.wood { fill: #b27c47; }
.leather { fill: #2c5a49; stroke: #1c3d31; stroke-width: 3; }
.grid { stroke: #fff; stroke-width: 1.5; opacity: 0.13; }

.highlight { fill: none; stroke-linecap: round; transition: translate var(--slide); }
.halo { stroke: #23181a; stroke-width: 10; }
.line { stroke: var(--gold); stroke-width: 6; }

.arrow path {
  fill: var(--gold);
  stroke: #23181a;
  stroke-width: 4;
  stroke-linejoin: round;
  animation: beckon 0.5s ease-in-out infinite alternate;
}

.arrow.right { rotate: 90deg; }
.arrow.down { rotate: 180deg; }
.arrow.left { rotate: 270deg; }
@keyframes beckon { to { translate: 0 -12px; } }
