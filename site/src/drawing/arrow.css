.arrow { display: grid; flex: none; place-items: center; width: 1.25em; height: 1.25em; border-radius: 3px; background: var(--indigo); box-shadow: 0 0 0 1px #fffcf4; color: #fff; }
.arrow :global(svg) { width: 1.1em; height: 1.1em; stroke-width: 3; }
.points-right { rotate: 90deg; }
.points-bottom { rotate: 180deg; }
.points-left { rotate: 270deg; }
