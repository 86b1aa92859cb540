/* The bubble has room for its longest line, so the desk and the buttons stay put between moves. */
.speech {
  --fill: var(--card);
  --edge: light-dark(#3a2f28, #8b7d70);
  position: relative;
  display: flex;
  align-items: center;
  gap: 0.5rem 0.75rem;
  min-height: calc(var(--bubble-room) - 0.8rem);
  margin-bottom: 0.8rem;
  padding: 0.4rem 1rem;
  border: 2px solid var(--edge);
  border-radius: 1rem;
  background: var(--fill);
  font-size: 1.05rem;
  line-height: 1.3;
}

.speech::after {
  content: "";
  position: absolute;
  left: calc(50% + (var(--tail) - 0.5) * min(100%, var(--desk-width)) - 8px);
  bottom: -10px;
  width: 16px;
  height: 16px;
  border: solid var(--edge);
  border-width: 0 2px 2px 0;
  background: var(--fill);
  rotate: 45deg;
}

.spoiled { --fill: light-dark(#ffe3df, #4a1a17); --edge: light-dark(#b3241d, #ff8d7e); }
.finished { --fill: light-dark(#e2f5e4, #17351f); --edge: light-dark(#23703a, #7fd197); }
.warned { --fill: light-dark(#fff1cc, #45340f); --edge: light-dark(#8a5a00, #ffc857); }
.words { flex: 1; }
.ending { display: flex; align-items: center; gap: 0.75rem; }
button:not(.primary) { background: var(--card); box-shadow: 0 0 0 1px var(--edge); }
p { display: inline; margin: 0; }
strong { color: var(--edge); font-family: var(--font-heading); }

/* A bubble that's put away keeps its place in the layout. A screen reader keeps its live regions, or
   it might miss the next words to come. */
.away { visibility: hidden; }
.away .words { visibility: visible; }

/* An answer, or a second button, has to fit in the same room. */
.crowded { gap: 0.4rem; padding-block: 0.15rem; font-size: 0.9rem; line-height: 1.2; }

@container (max-width: 42rem) {
  .crowded button { width: min-content; min-width: 3.9rem; padding: 0 0.25rem; font-size: 0.8rem; line-height: 1.1; white-space: normal; }
  .crowded .ask { min-width: 4.8rem; }
  .crowded .ending button { white-space: nowrap; width: auto; }
}

/* app.css gives the bubble more room at the same width, so change both. */
@container (max-width: 32rem) {
  .speech { gap: 0.4rem; padding: 0.15rem 0.6rem; font-size: 0.95rem; }
  .spoiled, .finished { font-size: 0.85rem; line-height: 1.25; }
  .ending { flex-direction: column; gap: 0.2rem; }
  button { padding-inline: 0.5rem; font-size: inherit; }
  .crowded { gap: 0.25rem; padding: 0.1rem 0.4rem 0.1rem 0.5rem; font-size: 0.85rem; line-height: 1.15; }
  .crowded:is(.spoiled, .finished, .refused) { font-size: 0.78rem; }
  .crowded button { min-width: 3.3rem; font-size: 0.75rem; }
  .crowded .ask { min-width: 2.9rem; }
}
