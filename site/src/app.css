/* The desk is as wide as it can be without making the page scroll, once the rest has had the height
   that's --taken. It stops shrinking at --least, unless it then wouldn't fit under the bubble. */
.office {
  --taken: 10rem;
  --least: 19rem;
  --desk-width: min(
    clamp(var(--least), (100dvh - var(--taken)) * var(--aspect), 60rem),
    (100dvh - 6.6rem) * var(--aspect)
  );
  --tallest-bubble-room: 5.7rem;
  --stage-width: max(var(--desk-width), 20rem);
  --panel-width: 20rem;
  max-width: calc(var(--stage-width) + var(--panel-width) + 4.5rem);
  margin-inline: auto;
  padding: 0.6rem 1.25rem 0.8rem;
  outline: none;
}

.hushed { --stage-width: max(var(--desk-width) + var(--tallest-bubble-room) * var(--aspect), 20rem); }

main { display: flex; justify-content: center; align-items: start; gap: 1rem 2rem; }

.stage { position: sticky; top: 0; flex: 1; min-width: 0; container-type: inline-size; }
.stage > :global(*) { --bubble-room: 4.9rem; }

@container (max-width: 32rem) {
  .stage > :global(*) { --bubble-room: var(--tallest-bubble-room); }
}

/* The desk grows up out of its place, into the room of a bubble that's away, and moves nothing else. */
.desk-place { display: flex; align-items: end; justify-content: center; height: calc(min(100cqw, var(--desk-width)) / var(--aspect)); }
.desk-place > :global(.board) { max-width: var(--desk-width); }
.grown > :global(.board) { max-width: calc(var(--desk-width) + var(--bubble-room) * var(--aspect)); }

/* The page scrolls by whole pixels, which could leave the desk's last one out of view. */
.desk-place { scroll-margin-bottom: 1px; }

aside {
  display: grid;
  flex: 0 0 var(--panel-width);
  grid-template-columns: minmax(0, 1fr);
  gap: 0.8rem;
  padding: 1rem;
  border-radius: 1rem;
  background: var(--card);
  box-shadow: 0 1px 4px #0002;
}

/* While a sheet is held, nothing around the desk may change its height. */
.pinned :global(.speech) { height: calc(var(--pinned-bubble) * 1px); align-items: safe center; }
.pinned aside { height: calc(var(--pinned-panel) * 1px); align-content: start; contain: paint; }

hgroup p, .how { margin: 0; color: var(--muted-foreground); font-size: 0.8rem; }
h2 { margin: 0; font: 700 1.25rem var(--font-heading); }

/* A wide window has the trail beside the rest of the panel, and no taller than it. */
@media (min-width: 78rem) and ((min-height: 40rem) or (not (any-pointer: coarse))) {
  .office { --panel-width: 35rem; }
  aside { grid-template-columns: minmax(0, 1fr) 13.5rem; column-gap: 1rem; }
  aside > :global(.trail) { grid-area: 1 / 2 / span 6; max-height: calc(100dvh - 6rem); contain: size; }
}

/* In any other, it opens in place of the controls and the pile. */
@media (width < 78rem), (any-pointer: coarse) and (height < 40rem) {
  .trailing > :global(:is(.controls, .layers, .how)) { display: none; }
  aside > :global(.trail) { height: clamp(9rem, 100dvh - var(--above-trail, 19rem), 28rem); }
}

/* On a phone, either way up, the panel begins with what a player taps. */
@media (max-width: 46rem), (any-pointer: coarse) and (height < 40rem) {
  .office { padding: 0.2rem 0.5rem 0.5rem; }
  aside { gap: 0.25rem; padding: 0.4rem; }
  aside > :global(:is(.controls, .layers)) { order: -2; }
  aside > :global(.figures) { order: -1; }
  hgroup { display: flex; flex-direction: row-reverse; align-items: baseline; justify-content: space-between; }
  h2 { font-size: 1.05rem; }

  /* With nothing else in the panel, the page can't be scrolled away from the desk. */
  .trailing > :global(:not(.trail)) { display: none; }
}

/* Upright, the panel goes under the desk, and both scroll under the bubble. What's scrolled into view
   stops short of it. */
@media (max-width: 46rem) and (min-height: 40rem), (width < 40rem) {
  :global(html) { scroll-padding-top: 6rem; }
  .office { --taken: 25.8rem; --least: 15rem; max-width: none; }
  main { display: block; container-type: inline-size; }
  .stage { display: contents; container-type: normal; }
  .stage > :global(.speech) { position: sticky; top: 0; z-index: 1; }
  aside { --above-trail: calc(10.6rem + min(100cqw, var(--desk-width)) / var(--aspect)); margin-top: 0.25rem; }
}

/* Sideways, the toolbar goes over the panel, which leaves the whole height to the desk. */
@media (min-width: 40rem) and (height < 40rem) and ((max-width: 46rem) or (any-pointer: coarse)) {
  .office {
    --taken: 0rem;
    --above-trail: 4.6rem;
    display: grid;
    grid-template: auto 1fr / minmax(0, var(--stage-width)) 19.5rem;
    justify-content: center;
    align-items: start;
    column-gap: 0.5rem;
  }

  main { display: contents; }
  .stage { grid-area: 1 / 1 / span 2; }
}
