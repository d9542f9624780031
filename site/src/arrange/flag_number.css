/* Its shape tells its kind too. */
.flag-number { display: flex; flex: none; align-items: center; gap: 0.1em; height: 1.7em; padding: 0 0.45em 0 0.35em; border-radius: 1em; background: var(--flag-fabric); color: #fff; font-size: var(--flag-size, 0.72rem); font-weight: 700; }
.is-maker { border-radius: 4px; background: var(--flag-maker); }
.flag-number :global(svg) { flex: none; width: 1.1em; height: 1.1em; fill: currentColor; }
