@import "stet/look";

@palette { color: #a62c26; gray: warm }

/* The page stays light, since fabrics are judged against a pale wall. */
:root {
  --font-heading: "Iowan Old Style", "Palatino Linotype", Palatino, Georgia, "Liberation Serif", serif;
  --radius: 8px;
  --paper: #fbf7ee;
  --flannel: #e9e2d3;
  --thread: #cdbfa4;
  --indigo: #24365e;
  --cheddar: #f3b53f;
  --flag-fabric: #d10f5b;
  --flag-maker: #6236c9;
}

body { background: var(--paper); }
h2, h3 { margin: 0; font-family: var(--font-heading); letter-spacing: 0; }
h2 { font-size: 1.3rem; }
p { margin: 0; }
.problem { margin-top: 0.25rem; color: var(--primary-text); font-size: 0.8rem; line-height: 1.25; }
h2 small { font: 500 0.85rem var(--font-sans); color: var(--muted-foreground); }

/* A toast keeps clear of the circle's rules, even when there's a note under them. */
.toasts.over-wall { --toasts-inset: auto 1rem 16rem auto; }

/* On a narrow screen, the chosen block's buttons are along the bottom. */
@media (max-width: 62rem) {
  .toasts.over-wall { --toasts-inset: auto 0.5rem 7rem auto; }
}

/* On a phone, they take two lines. */
@media (width < 28rem) {
  .toasts.over-wall { --toasts-inset: auto 0.5rem 10rem auto; }
}

/* The toasts move into an open dialog, whose buttons are along its bottom. */
.app dialog .toasts { --toasts-inset: 0.5rem 0.5rem auto auto; }

@media print {
  :root, body { background: #fff; }
  .toasts { display: none; }

  /* Chromium puts a large image in a PDF for every patch of fabric. This filter changes no color,
     but has it save each whole picture as one image. */
  svg { filter: opacity(1); }
}
