.timesheet { width: min(54rem, 100vw - 1rem); max-width: none; }
header { display: flex; flex-flow: row nowrap; align-items: center; gap: 0.8rem; }
h2 { margin: 0; font: 700 1.3rem var(--font-heading); }
.total { margin: 0 auto 0 0; color: var(--muted-foreground); }

.days { display: grid; grid-template-columns: repeat(5, 1fr); gap: 0.6rem; }
section { display: grid; gap: 0.3rem; min-width: 0; }
h3 { margin: 0; font-size: 0.85rem; text-align: center; }

.desk {
  display: grid;
  justify-items: center;
  align-content: space-between;
  gap: 0.15rem;
  padding: 0.4rem;
  border-radius: 0.6rem;
  color: inherit;
  font-size: 0.82rem;
  text-align: center;
  text-decoration: none;
}

.desk:hover { background: var(--muted); }
.desk[aria-current] { box-shadow: inset 0 0 0 3px var(--gold); }

.overtime { display: flex; flex-wrap: wrap; align-items: center; justify-content: space-between; gap: 0.5rem; }
.numbers { display: grid; grid-template-columns: repeat(auto-fill, minmax(4.2rem, 1fr)); }

@media (max-width: 40rem) {
  .days { grid-template-columns: 1fr; }
  section { grid-template-columns: repeat(3, minmax(0, 1fr)); }
  h3 { grid-column: 1 / -1; text-align: left; }

  /* Each page has its own button, and Previous and Next wouldn't fit in the row too. */
  .pages :global(button:has(svg)) { display: none; }
}
