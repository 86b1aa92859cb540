/* app.css makes this smaller on a phone. */
header { display: flex; align-items: center; gap: 0.1rem; margin-bottom: 0.6rem; }
h1 { margin: 0 auto 0 0; color: var(--primary-text); font-size: clamp(1rem, 4.7vw, 1.75rem); }
label { display: flex; flex: none; align-items: center; gap: 0.4rem; padding-inline: 0.5rem; font-weight: 500; white-space: nowrap; cursor: pointer; }
input { margin: 0; }

@media (any-pointer: coarse) {
  label { min-height: 2.75rem; }
}
