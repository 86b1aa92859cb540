h3 { margin: 0 0 0.35rem; color: var(--muted-foreground); font: 600 0.78rem var(--font-sans); }
ol { display: grid; gap: 0.25rem; margin: 0; padding: 0; list-style: none; }
li { margin: 0; }

button {
  display: flex;
  align-items: center;
  gap: 0.4rem;
  width: 100%;
  min-height: 2rem;
  padding: 0 0.4rem 0 0.6rem;
  border-left: 5px solid var(--ink);
  border-radius: 0.3rem;
  background: var(--paper);
  color: var(--ink);
  cursor: pointer;
}

button[aria-pressed="true"] { box-shadow: 0 0 0 1px #23181a, 0 0 0 3.5px var(--gold); }
.name { margin-right: auto; font: 700 0.92rem var(--font-heading); white-space: nowrap; }
.note { display: flex; align-items: center; gap: 0.15rem; font-size: 0.75rem; white-space: nowrap; }
.caught { gap: 0.25em; padding: 0.05rem 0.45rem; border-radius: 1rem; background: var(--primary); color: #fff; }

@media (any-pointer: coarse) {
  button { min-height: 2.75rem; }
}

/* Where there's no room for a row each, three columns keep the whole pile in view with the desk.
   That's on a short tablet, and on all that app.css calls a phone, whose 46rem this has to match. */
@media (max-width: 46rem), (any-pointer: coarse) and (max-height: 48rem) {
  h3 { margin-bottom: 0.3rem; line-height: 1; }
  ol { grid-template-columns: repeat(3, minmax(0, 1fr)); }
  button { flex-wrap: wrap; place-content: center start; gap: 0.1rem 0.3rem; min-height: 2.75rem; padding: 0 0 0 0.25rem; }
  .name { flex-basis: 100%; font-size: 0.75rem; line-height: 1.1; text-align: left; white-space: normal; }
  .note { line-height: 1.2; }
  .long { position: absolute; clip-path: inset(50%); width: 1px; overflow: hidden; }
}
