@import "stet/look";

/* This red is --primary, in light and dark alike. It also marks whatever is urgent or lost. */
@palette { color: #c22a23; gray: warm }

:root {
  --font-heading: Rockwell, "Roboto Slab", Georgia, "DejaVu Serif", serif;
  --slide: 0.13s ease-out;

  /* For stars and par, and for whatever is picked, present or hinted at. */
  --gold: #ffb627;
}

html, body { background: light-dark(#efe7d6, #332c26); }

/* Each set has its own paper and ink, on the desk and in the lists beside it. */
.topic-budget { --paper: #dcedfb; --ink: #1a5590; }
.topic-minutes { --paper: #fdf1ae; --ink: #6f5500; }
.topic-pitch { --paper: #e8d9fa; --ink: #62349f; }
.topic-lunch { --paper: #fff6ef; --ink: #b8322a; }

@media (prefers-reduced-motion: reduce) {
  *, ::before, ::after { animation: none !important; transition: none !important; }
}

/* Stet's look stops a contrast theme from recoloring what's marked, so our own colors have to go. */
@media (forced-colors: active) {
  [aria-current]:not([aria-current="false"]), [aria-pressed="true"] {
    background: Highlight !important;
    color: HighlightText !important;

    & * { background: none !important; color: inherit !important; }
  }
}
