.marks { position: absolute; inset: 0; z-index: 3; pointer-events: none; container-type: inline-size; }
.mark { position: absolute; }
.planted { --flag-size: clamp(0.5rem, 15cqw / var(--columns), 0.72rem); position: absolute; bottom: max(40%, 1.1rem); left: 50%; z-index: 1; translate: -50%; }
.planted > :global(.flag-number) { box-shadow: 0 0 0 1.5px #fff, 0 2px 5px 2px rgb(0 0 0 / 0.45); }

.is-seam::before { content: ""; position: absolute; inset: -2px; border-radius: 3px; background: repeating-linear-gradient(45deg, var(--flag-fabric) 0 6px, #fff 6px 10px); box-shadow: 0 0 0 1px #fff, 0 0 4px 1px rgb(0 0 0 / 0.5); }
.is-seam.is-maker::before { background: repeating-linear-gradient(45deg, var(--flag-maker) 0 6px, #fff 6px 10px); }

/* A flag hangs below a seam between rows, since the tags are just above it. */
.is-seam:not(.runs-down) .planted { top: -2px; bottom: auto; }

/* One seam can have both kinds of flag, and then the maker's sits off center. */
.is-second .planted { translate: 55%; }
.is-second.runs-down .planted { translate: -50% -105%; }
