.controls { display: flex; align-items: center; justify-content: space-between; gap: 0.6rem; }
button { touch-action: manipulation; }

.arrows { display: grid; grid-template-areas: ". up ." "left down right"; gap: 0.25rem; }
.up { grid-area: up; }
.down { grid-area: down; --turn: 180deg; }
.left { grid-area: left; --turn: -90deg; }
.right { grid-area: right; --turn: 90deg; }
.arrows :global(svg) { rotate: var(--turn); }

.actions { display: grid; grid-template-columns: 1fr 1fr; gap: 0.25rem; }
.actions button { padding-inline: 0.5rem; }
