header { display: flex; align-items: center; gap: 0.1rem; margin-bottom: 0.6rem; }
h1 { margin: 0 auto 0 0; color: var(--primary-text); font-size: clamp(1rem, 4.7vw, 1.75rem); }
label { display: flex; flex: none; align-items: center; gap: 0.4rem; padding-inline: 0.5rem; font-weight: 500; white-space: nowrap; cursor: pointer; }
input { margin: 0; }

@media (max-width: 46rem), (any-pointer: coarse) and (height < 40rem) {
  header { margin-bottom: 0.15rem; }
  h1 { font-size: clamp(1rem, 4.7vmin, 1.75rem); line-height: 1; }
  label, .desks { flex-direction: column; justify-content: center; gap: 0.1rem; min-width: 2.75rem; padding: 0 0.2rem; font-size: 0.75rem; line-height: 1.2; }
}

/* On the narrowest phones, and over the panel of one that's sideways, the title may need three lines. */
@media (width < 22.5rem), (min-width: 40rem) and (height < 40rem) and ((max-width: 46rem) or (any-pointer: coarse)) {
  h1 { font-size: 0.9rem; }
}

@media (any-pointer: coarse) {
  label { min-height: 2.75rem; }
}
