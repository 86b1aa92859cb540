/* app.css takes the Trail button away in a wide window. */
.controls { display: flex; flex-wrap: wrap; align-items: center; justify-content: space-between; gap: 0.6rem 0.4rem; }
button { touch-action: manipulation; }

.arrows { display: grid; grid-template-areas: ". up ." "left down right"; gap: 0.25rem; }
.up { grid-area: up; }
.down { grid-area: down; --turn: 180deg; }
.left { grid-area: left; --turn: -90deg; }
.right { grid-area: right; --turn: 90deg; }
.arrows :global(svg) { rotate: var(--turn); }

/* These make room for the arrows by putting each word under its icon. */
.actions { display: grid; flex: 1; grid-template-columns: minmax(2.75rem, 1fr) minmax(2.75rem, 1fr) minmax(2.75rem, 1.3fr); gap: 0.25rem; max-width: 18rem; }
.actions button { flex-direction: column; gap: 0; padding: 0.15rem 0; font-size: 0.75rem; }
.actions .ask { grid-area: 2 / 3; padding: 0 0.2rem; line-height: 1.1; white-space: normal; }
#open-trail { grid-area: 1 / 3; }
