.stars { display: inline-flex; color: light-dark(#b9b0a1, #6b6259); font-size: 1.15em; }
.stars span { display: flex; }
.earned { color: light-dark(#a86b00, var(--gold)); }
.earned :global(svg) { fill: var(--gold); }
