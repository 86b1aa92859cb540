.figures { display: grid; grid-auto-flow: column; grid-auto-columns: 1fr; gap: 0.4rem; margin: 0; }
.figures div { padding: 0.3rem 0; border-radius: 0.5rem; background: var(--muted); text-align: center; }
.figures .urgent { background: var(--primary); color: #fff; }
dt { color: inherit; font-size: 0.78rem; }
dd { margin: 0; font: 700 1.45rem/1.15 var(--font-heading); font-variant-numeric: lining-nums; }

.reports { display: flex; flex-wrap: wrap; gap: 0.3rem; margin: 0; padding: 0; list-style: none; }
.reports li {
  display: flex;
  align-items: center;
  gap: 0.3rem;
  margin: 0;
  padding: 0.15rem 0.55rem;
  border-radius: 1rem;
  background: var(--paper);
  color: var(--ink);
  font-size: 0.82rem;
  font-weight: 600;
}
