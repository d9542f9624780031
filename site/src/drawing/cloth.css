/* A browser ignores the paints in an svg that has `display: none`. */
.paints { position: absolute; width: 0; height: 0; }
.ink { fill: rgb(255 248 232 / 0.6); }
.ink.on-light { fill: rgb(40 55 90 / 0.55); }

.swatch { width: 1.5rem; height: 1.5rem; flex: none; border-radius: 4px; box-shadow: 0 0 0 1px rgb(0 0 0 / 0.22); }
.trial { width: 100%; border-radius: var(--radius); }
.thumbnail { display: block; width: 100%; height: auto; }

.patchwork polygon { stroke: rgb(40 22 10 / 0.2); stroke-width: 0.5; stroke-linejoin: round; }
.stitches { fill: none; stroke: rgb(255 250 238 / 0.6); stroke-width: 0.6; stroke-dasharray: 2.2 2; }
.loft { stroke: rgb(40 22 10 / 0.35); stroke-width: 0.6; }

/* The shading would nearly double a PDF's size. */
@media print {
  .loft { display: none; }
}
