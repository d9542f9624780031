.pieces { display: flex; margin: 0; padding: 0; list-style: none; container-type: inline-size; }

/* A unit is as wide as its picture, or as its caption's longest word if there's room for that. */
li { --picture: calc(var(--eighth) * var(--eighths)); flex: none; width: min-content; max-width: max(var(--picture), var(--room)); margin: 0; }
svg { display: block; width: var(--picture); max-width: none; height: auto; overflow: visible; }
.filler { stroke: #6d6049; stroke-width: 0.5; }
.caption { margin: 0.3rem 0 0; padding-right: 0.5rem; font-size: 0.78rem; line-height: 1.25; overflow-wrap: break-word; }
.caption > * { display: block; }

/* A phone may not have room for the whole row. */
@media screen {
  .pieces { overflow-x: auto; }
}

@media screen and (max-width: 40rem) {
  li { --picture: calc(max(var(--eighth), 0.25px) * var(--eighths)); }
  .caption { font-size: 0.65rem; }
}
