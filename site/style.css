@import "stet/look";

@palette { color: #c22a23; gray: warm }

:root {
  --font-heading: Rockwell, "Roboto Slab", Georgia, "DejaVu Serif", serif;
  --slide: 0.13s ease-out;
}

html, body { background: light-dark(#efe7d6, #332c26); }

/* Each set has its own paper and ink, on the desk and in the lists beside it. */
.topic-budget { --paper: #dcedfb; --ink: #1a5590; }
.topic-minutes { --paper: #fdf1ae; --ink: #6f5500; }
.topic-pitch { --paper: #e8d9fa; --ink: #62349f; }
.topic-lunch { --paper: #fff6ef; --ink: #b8322a; }

@media (prefers-reduced-motion: reduce) {
  *, ::before, ::after { animation: none !important; transition: none !important; }
}
