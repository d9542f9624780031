fieldset { display: flex; flex-direction: column; gap: 0.6rem; min-width: 0; margin: 0; padding: 0; border: 0; }
legend { margin-bottom: 0.4rem; padding: 0; font-size: 0.875rem; font-weight: 600; }
legend span { font-weight: 400; color: var(--muted-foreground); }

.patterns { display: grid; grid-template-columns: repeat(auto-fill, minmax(2.7rem, 1fr)); gap: 0.45rem; }
.choice { display: block; min-height: 0; height: auto; padding: 0; border-radius: 4px; }
.choice[aria-pressed="true"] { box-shadow: 0 0 0 2px var(--card), 0 0 0 4px #1c1410; }

.parts { display: grid; grid-template-columns: repeat(4, minmax(0, 1fr)); gap: 0.35rem; }
.part { justify-content: start; gap: 0.4rem; height: auto; min-height: 2.6rem; padding: 0.2rem 0.4rem; font-size: 0.8rem; line-height: 1.2; text-align: left; }
.part span { min-width: 0; }
.part small { display: block; overflow: hidden; font-size: 0.72rem; font-weight: 400; white-space: nowrap; text-overflow: ellipsis; color: var(--muted-foreground); }
.part[aria-pressed="true"] { border-color: #1c1410; background: var(--flannel); box-shadow: 0 0 0 1px #1c1410; }

/* The four edges have a row to themselves. */
.part.all { grid-area: 2 / 1 / auto / span 2; justify-content: center; }

.fabrics { display: flex; flex-wrap: wrap; align-items: center; gap: 0.45rem; }
.fabrics :global(.swatch) { display: block; width: 2.1rem; height: 2.1rem; }

@media (max-width: 40rem) {
  .parts { grid-template-columns: repeat(2, minmax(0, 1fr)); }
  .part.all { grid-row: 1; }
}
