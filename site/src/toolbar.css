header { display: flex; align-items: center; gap: 0.35rem; margin-bottom: 0.6rem; }
h1 { margin: 0 auto 0 0; color: var(--primary-text); font-size: clamp(1.15rem, 5vw, 1.75rem); }
