@import "stet/look";

@palette { color: #24508f; gray: warm }

:root {
  --font-heading: Rockwell, "Roboto Slab", Georgia, "DejaVu Serif", serif;
  --radius: 10px;

  --desk: light-dark(#f4ecd9, #1a1e24);
  --paper: light-dark(#fffdf6, #252a32);

  /* The yard is in daylight, whether the page is light or dark. */
  --ink: #1d2a3f;
  --chalk: #fffdf2;
  --post-blue: #24508f;
  --post-red: #cf3a2e;
  --sky: #8fe8ff;
}

html, body { background: var(--desk) }

/* When the panel changes, no scrollbar pushes the yard aside, and the browser doesn't scroll. */
html { overflow-y: scroll; overflow-anchor: none }

h2, h3 { font-family: var(--font-heading) }

/* A count of barks has the same color on its line, on its badge and in the log. */
.barks-0 { --barks: #fffdf2 }
.barks-1 { --barks: #ffd84d }
.barks-2 { --barks: #ff9c47 }
.barks-3 { --barks: #ff7d84 }
.barks-4 { --barks: #f08cf0 }
.barks-5 { --barks: #b7a2ff }

@media (prefers-reduced-motion: reduce) {
  * { animation: none !important; transition: none !important }
}
