.sheet, .hidden-edge { transition: translate var(--slide); }
.sheet { cursor: grab; }
.shadow { fill: #06150f; opacity: 0.35; }
.page { fill: var(--paper); stroke: var(--ink); stroke-width: 2.5; }
.title { fill: var(--ink); font: 700 24px var(--font-heading); }
.hidden-edge { fill: none; stroke: var(--ink); stroke-width: 2.5; stroke-dasharray: 7 7; opacity: 0.6; }

.staple { animation: driven 0.28s step-end; }
.joining, .crumpled { fill: none; stroke-linecap: round; stroke-linejoin: round; }
.crumpled { stroke: #5d666b; stroke-width: 4; }
.dent { stroke: #30363a; stroke-width: 10; }
.wire { stroke: #dfe5e8; stroke-width: 5; }
@keyframes driven { from { opacity: 0; } }

.tint { fill: var(--ink); opacity: 0.24; }
.slice { fill: var(--ink); opacity: 0.7; }
.rule, .margin, .scribble, .trend, .dish, .gingham { fill: none; stroke: var(--ink); }
.rule { stroke-width: 1.2; opacity: 0.2; }
.margin { stroke: #d9534f; stroke-width: 1.5; opacity: 0.5; }
.scribble { stroke-width: 2; stroke-linecap: round; opacity: 0.42; }
.trend { stroke-width: 4; stroke-linecap: round; stroke-linejoin: round; opacity: 0.65; }
.dish { stroke-width: 6; stroke-linecap: round; opacity: 0.28; }
.gingham { stroke-width: 9; stroke-dasharray: 9; opacity: 0.6; }
.cheese { fill: #ffd166; }
.crust { fill: none; stroke: #cf8b3e; stroke-width: 10; stroke-linecap: round; }
