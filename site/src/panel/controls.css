.controls { display: flex; flex-wrap: wrap; align-items: center; justify-content: space-between; gap: 0.6rem 0.4rem; }
button { touch-action: manipulation; }

.arrows { display: grid; grid-template-areas: ". up ." "left down right"; gap: 0.25rem; }
.up { grid-area: up; }
.down { grid-area: down; --turn: 180deg; }
.left { grid-area: left; --turn: -90deg; }
.right { grid-area: right; --turn: 90deg; }
.arrows :global(svg) { rotate: var(--turn); }

/* These make room for the arrows by putting each word under its icon. */
.actions { display: grid; flex: 1; grid-template-columns: repeat(3, minmax(2.75rem, auto)); gap: 0.25rem; max-width: 18rem; }
.actions button { flex-direction: column; gap: 0; padding: 0.15rem 0; font-size: 0.75rem; }
#open-trail { grid-area: 1 / 3; }

/* A wide window always shows the trail. */
@media (min-width: 78rem) and ((min-height: 40rem) or (not (any-pointer: coarse))) {
  .actions { grid-template-columns: 1fr 1fr; }
  #open-trail { display: none; }
}
