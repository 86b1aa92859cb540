/* The page's layouts. Each one's condition is written only here, so this also has whatever the
   toolbar, the controls and the trail do differently in each.

   A height that's kept from the desk or the trail is the sum in its comment, in rems. If one of its
   parts grows by more than what's spare, so must the sum, or in_view.tests or fit.tests will fail. */

/* The desk is as wide as it can be without making the page scroll, once the rest has had the height
   that's --taken. It stops shrinking at --least, unless it then wouldn't fit under the bubble. */
.office {
  /* The page's padding 1.4, the toolbar 2.6, the bubble's room 4.9, and 1.1 spare. */
  --taken: 10rem;

  /* A phone's padding 0.7, the tallest bubble's room 5.7, and 0.2 spare. */
  --least-taken: 6.6rem;

  /* The page's padding 1.4, the toolbar 2.6, the panel's padding 2, the title, the score and the
     reports 11.7, and 1.3 spare. */
  --taken-from-trail: 19rem;

  --least: 19rem;
  --desk-width: min(
    clamp(var(--least), (100dvh - var(--taken)) * var(--aspect), 60rem),
    (100dvh - var(--least-taken)) * var(--aspect)
  );
  --tallest-bubble-room: 5.7rem;
  --stage-width: max(var(--desk-width), 20rem);
  --panel-width: 20rem;

  /* The 4.5 is the page's padding 2.5, and the gap before the panel 2. */
  max-width: calc(var(--stage-width) + var(--panel-width) + 4.5rem);
  margin-inline: auto;
  padding: 0.6rem 1.25rem 0.8rem;
  outline: none;
}

.hushed { --stage-width: max(var(--desk-width) + var(--tallest-bubble-room) * var(--aspect), 20rem); }

main { display: flex; justify-content: center; align-items: start; gap: 1rem 2rem; }

.stage { position: sticky; top: 0; flex: 1; min-width: 0; container-type: inline-size; }
.stage > :global(*) { --bubble-room: 4.9rem; }

/* A narrow bubble has more lines. speech.css shrinks its type at the same width, so change both. */
@container (max-width: 32rem) {
  .stage > :global(*) { --bubble-room: var(--tallest-bubble-room); }
}

/* The desk grows up out of its place, into the room of a bubble that's away, and moves nothing else. */
.desk-place { display: flex; align-items: end; justify-content: center; height: calc(min(100cqw, var(--desk-width)) / var(--aspect)); }
.desk-place > :global(.board) { max-width: var(--desk-width); }
.grown > :global(.board) { max-width: calc(var(--desk-width) + var(--bubble-room) * var(--aspect)); }

/* The page scrolls by whole pixels, which could leave the desk's last one out of view. */
.desk-place { scroll-margin-bottom: 1px; }

aside {
  display: grid;
  flex: 0 0 var(--panel-width);
  grid-template-columns: minmax(0, 1fr);
  gap: 0.8rem;
  padding: 1rem;
  border-radius: 1rem;
  background: var(--card);
  box-shadow: 0 1px 4px #0002;
}

/* While a sheet is held, nothing around the desk may change its height. */
.pinned :global(.speech) { height: calc(var(--pinned-bubble) * 1px); align-items: safe center; }
.pinned aside { height: calc(var(--pinned-panel) * 1px); align-content: start; contain: paint; }

hgroup p, .how { margin: 0; color: var(--muted-foreground); font-size: 0.8rem; }
h2 { margin: 0; font: 700 1.25rem var(--font-heading); }

/* The trail opens in place of the controls and the pile. */
.trailing > :global(:is(.controls, .layers, .how)) { display: none; }
aside > :global(.trail) { height: clamp(9rem, 100dvh - var(--taken-from-trail), 28rem); }

/* A wide window, unless it's a short touch screen, always has the trail beside the rest of the panel.
   So nothing opens or closes it, and it takes nothing's place. */
@media (min-width: 78rem) and ((min-height: 40rem) or (not (any-pointer: coarse))) {
  .office { --panel-width: 35rem; }
  aside { grid-template-columns: minmax(0, 1fr) 13.5rem; column-gap: 1rem; }

  /* It's no taller than the rest, or than the window less the page's padding 1.4, the toolbar 2.6 and
     the panel's padding 2. */
  aside > :global(.trail) { display: grid; grid-area: 1 / 2 / span 6; height: auto; max-height: calc(100dvh - 6rem); contain: size; }
  aside :global(.trail header) { margin-bottom: 0.35rem; }
  aside :global(:is(#open-trail, .trail header button)) { display: none; }
  aside :global(.actions .ask) { grid-row: 1 / span 2; }
  .trailing > :global(.controls) { display: flex; }
  .trailing > :global(:is(.layers, .how)) { display: block; }
}

/* A phone, either way up, is a narrow window or a short touch screen. The pile has to be in columns on
   every one, so if this takes in more screens, so must the condition in layers.css. */
@media (max-width: 46rem), (any-pointer: coarse) and (height < 40rem) {
  .office { padding: 0.2rem 0.5rem 0.5rem; }

  /* The toolbar puts its words under their switches. On the narrowest, the title may need three lines. */
  .office > :global(header) { margin-bottom: 0.15rem; }
  .office > :global(header :is(label, .desks)) { flex-direction: column; justify-content: center; gap: 0.1rem; min-width: 2.75rem; padding: 0 0.2rem; font-size: 0.75rem; line-height: 1.2; }
  .office :global(h1) { font-size: clamp(1rem, 4.7vmin, 1.75rem); line-height: 1; }

  @media (width < 22.5rem) {
    .office :global(h1) { font-size: 0.9rem; }
  }

  /* The panel begins with what a player taps. */
  aside { gap: 0.25rem; padding: 0.4rem; }
  aside > :global(:is(.controls, .layers)) { order: -2; }
  aside > :global(.figures) { order: -1; }
  hgroup { display: flex; flex-direction: row-reverse; align-items: baseline; justify-content: space-between; }
  h2 { font-size: 1.05rem; }

  /* With nothing else in the panel, the page can't be scrolled away from the desk. */
  .trailing > :global(:not(.trail)) { display: none; }

  /* Upright, the panel goes under the desk, and both scroll under the bubble. Any other phone is
     sideways, so this condition and the next are opposites, and change together. */
  @media (width < 40rem) or (height >= 40rem) {
    /* What's scrolled into view stops short of the bubble's room 5.7, with 0.3 spare. */
    :global(html) { scroll-padding-top: 6rem; }

    /* Over the desk are the page's padding 0.2, the toolbar 2.9 and the bubble's room 5.7. Under it
       are gaps and padding 0.9, the controls 5.75, a pile of three rows 9.85, and 0.5 spare. */
    .office { --taken: 25.8rem; --least: 15rem; max-width: none; }
    main { display: block; container-type: inline-size; }
    .stage { display: contents; container-type: normal; }
    .stage > :global(.speech) { position: sticky; top: 0; z-index: 1; }

    /* Besides the desk, there are the page's padding 0.7, the toolbar 2.9, the bubble's room 5.7, the
       panel's margin and padding 1.05, and 0.25 spare. */
    aside { --taken-from-trail: calc(10.6rem + min(100cqw, var(--desk-width)) / var(--aspect)); margin-top: 0.25rem; }
  }

  /* Sideways, the toolbar goes over the panel, which leaves the whole height to the desk. */
  @media (width >= 40rem) and (height < 40rem) {
    .office {
      --taken: 0rem;

      /* The page's padding 0.7, the toolbar 2.9, the panel's padding 0.8, and 0.2 spare. */
      --taken-from-trail: 4.6rem;
      display: grid;
      grid-template: auto 1fr / minmax(0, var(--stage-width)) 19.5rem;
      justify-content: center;
      align-items: start;
      column-gap: 0.5rem;
    }

    .office :global(h1) { font-size: 0.9rem; }
    main { display: contents; }
    .stage { grid-area: 1 / 1 / span 2; }
  }
}
