@import "stet/look";

@palette { color: #a62c26; gray: warm }

/* The page stays light, since fabrics are judged against a pale wall. */
:root {
  --font-heading: "Iowan Old Style", "Palatino Linotype", Palatino, Georgia, "Liberation Serif", serif;
  --radius: 8px;
  --paper: #fbf7ee;
  --flannel: #e9e2d3;
  --thread: #cdbfa4;
  --indigo: #24365e;
  --cheddar: #f3b53f;
}

body { background: var(--paper); }
h2 { font-size: 1.25rem; }
h2 small { font: 500 0.85rem var(--font-sans); color: var(--muted-foreground); }

@media print {
  body { background: none; }
}
