header { display: flex; align-items: center; gap: 0.1rem; margin-bottom: 0.6rem; }
h1 { margin: 0 auto 0 0; color: var(--primary-text); font-size: clamp(1rem, 4.7vw, 1.75rem); }

@media (max-width: 46rem), (any-pointer: coarse) and (height < 40rem) {
  header { margin-bottom: 0.15rem; }
  h1 { font-size: clamp(1rem, 4.7vmin, 1.75rem); }
}
