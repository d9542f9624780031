.pieces { display: flex; margin: 0; padding: 0; list-style: none; }
li { flex-basis: 0; min-width: 0; margin: 0; }
svg { display: block; width: 100%; height: auto; overflow: visible; }
.filler { stroke: #6d6049; stroke-width: 0.5; }
.caption { margin: 0.3rem 0.3rem 0 0; font-size: 0.78rem; line-height: 1.25; overflow-wrap: break-word; }
.caption > * { display: block; }

@media screen and (max-width: 40rem) {
  .caption { font-size: 0.65rem; }
}
