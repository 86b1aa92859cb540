.help { width: min(48rem, 100vw - 1rem); max-width: none; }
header { display: flex; flex-flow: row nowrap; align-items: center; justify-content: space-between; }
h2 { margin: 0; font: 700 1.3rem var(--font-heading); }
.parts { display: grid; grid-template-columns: 3fr 2fr; align-items: start; gap: 1rem 2rem; }
ul { display: grid; gap: 0.6rem; margin: 0; padding-left: 1.1rem; }
.sample { display: flex; align-items: center; gap: 0.6rem; }
.sample svg { flex: none; width: 3.4rem; border-radius: 0.3rem; background: var(--paper); }

@media (max-width: 40rem) {
  .parts { grid-template-columns: 1fr; }
}
