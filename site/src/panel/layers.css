h3 { margin: 0 0 0.35rem; color: var(--muted-foreground); font: 600 0.78rem var(--font-sans); }
ol { display: grid; gap: 0.25rem; margin: 0; padding: 0; list-style: none; }
li { margin: 0; }

button {
  display: flex;
  align-items: center;
  gap: 0.4rem;
  width: 100%;
  min-height: 2rem;
  padding: 0 0.4rem 0 0.6rem;
  border-left: 5px solid var(--ink);
  border-radius: 0.3rem;
  background: var(--paper);
  color: var(--ink);
  cursor: pointer;
}

button[aria-pressed="true"] { box-shadow: 0 0 0 1px #23181a, 0 0 0 3.5px #ffb627; }
.name { margin-right: auto; font: 700 0.92rem var(--font-heading); white-space: nowrap; }
.note { display: flex; align-items: center; gap: 0.15rem; font-size: 0.75rem; white-space: nowrap; }
.caught { gap: 0.25em; padding: 0.05rem 0.45rem; border-radius: 1rem; background: #c22a23; color: #fff; }

/* On a phone, two columns keep the whole pile close to the desk. */
@media (max-width: 46rem) {
  ol { display: block; columns: 2; column-gap: 0.4rem; }
  li { padding-block: 0.15rem; break-inside: avoid; }
  button { min-height: 2.3rem; gap: 0.2rem; }
  .name { font-size: 0.82rem; line-height: 1.1; text-align: left; white-space: normal; }
  .long { position: absolute; clip-path: inset(50%); width: 1px; overflow: hidden; }
}
