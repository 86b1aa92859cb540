.controls { display: flex; flex-wrap: wrap; align-items: center; justify-content: space-between; gap: 0.6rem; }
button { touch-action: manipulation; }

.arrows { display: grid; grid-template-areas: ". up ." "left down right"; gap: 0.25rem; }
.up { grid-area: up; }
.down { grid-area: down; --turn: 180deg; }
.left { grid-area: left; --turn: -90deg; }
.right { grid-area: right; --turn: 90deg; }
.arrows :global(svg) { rotate: var(--turn); }

.actions { display: grid; grid-template-columns: 1fr 1fr; gap: 0.25rem; }
.actions button { padding-inline: 0.5rem; }

/* A finger gets larger arrows, so the other buttons make room by putting each word under its icon. */
@media (any-pointer: coarse) {
  .actions { flex: 1; max-width: 14rem; }
  .actions button { flex-direction: column; gap: 0; padding: 0.15rem 0.25rem; font-size: 0.75rem; }
}
