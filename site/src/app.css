/* The desk is as wide as it can be without making the page scroll, but no narrower than on a small
   phone, which the speech bubble needs. */
.office {
  --desk-width: clamp(19rem, (100dvh - 10rem) * var(--aspect), 60rem);
  max-width: calc(var(--desk-width) + 24.5rem);
  margin-inline: auto;
  padding: 0.6rem 1.25rem 0.8rem;
  outline: none;
}

main { display: flex; justify-content: center; align-items: start; gap: 1rem 2rem; }

.stage { flex: 1; min-width: 0; container-type: inline-size; }

aside {
  display: grid;
  flex: 0 0 20rem;
  grid-template-columns: minmax(0, 1fr);
  gap: 0.8rem;
  padding: 1rem;
  border-radius: 1rem;
  background: var(--card);
  box-shadow: 0 1px 4px #0002;
}

hgroup p, .how { margin: 0; color: var(--muted-foreground); font-size: 0.8rem; }
h2 { margin: 0; font: 700 1.25rem var(--font-heading); }

@media (max-width: 46rem) {
  .office { padding-inline: 0.5rem; }
  main { flex-direction: column; align-items: stretch; gap: 0.6rem; }
  .stage, aside { flex: none; }
  .stage { align-self: center; width: min(100%, var(--desk-width)); }
  aside { gap: 0.5rem; padding: 0.7rem; }
  hgroup { display: flex; flex-direction: row-reverse; align-items: baseline; justify-content: space-between; }
  h2 { font-size: 1.05rem; }
}
