/* app.css says where the trail goes and how tall it is, and keeps it open in a wide window. */
.trail { display: none; grid-template-rows: auto minmax(0, 1fr); }
.open { display: grid; }
header { display: flex; align-items: center; justify-content: space-between; padding-left: 0.25rem; }
h3 { margin: 0; color: var(--muted-foreground); font: 600 0.78rem var(--font-sans); }
ol { contain: strict; margin: 0; padding: 0; overflow-y: auto; overscroll-behavior: contain; list-style: none; }
li { margin: 0; padding: 1px 0; contain: content; }

li button {
  display: flex;
  flex-wrap: wrap;
  place-content: center start;
  align-items: center;
  gap: 0 0.4rem;
  width: 100%;
  min-height: 1.75rem;
  padding: 0.15rem 0.4rem;
  border-left: 5px solid transparent;
  border-radius: 0.3rem;
  outline-offset: -2px;
  font-size: 0.88rem;
  line-height: 1.25;
  text-align: left;
  cursor: pointer;
  touch-action: manipulation;
}

li button:hover { background: var(--muted); }
li button[aria-current="step"] { border-color: var(--gold); background: color-mix(in srgb, var(--gold) 22%, transparent); font-weight: 700; }
.bite { flex-basis: 100%; order: 1; color: var(--muted-foreground); font-size: 0.75rem; font-weight: 400; }
.blame { padding: 0.05rem 0.45rem; border-radius: 1rem; font-size: 0.75rem; white-space: nowrap; }
.par { background: var(--gold); color: #23181a; }
.desk { background: var(--primary); color: #fff; }
.undone { color: var(--muted-foreground); font-style: italic; }
.undone .move { text-decoration: line-through 1px; }

@media (any-pointer: coarse) {
  li button { min-height: 2.75rem; }
}
