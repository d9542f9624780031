.block-form { width: min(52rem, 100vw - 1rem); max-width: none; }
form { display: grid; grid-template-columns: 14rem minmax(0, 1fr); gap: 1.1rem 1.5rem; max-width: none; }
h2, footer { grid-column: 1 / -1; }
footer { display: flex; flex-wrap: wrap; justify-content: end; }
.delete { margin-right: auto; color: var(--primary-text); }

figure { display: flex; flex-direction: column; justify-content: center; gap: 0.9rem; margin: 0; padding: 1rem; border-radius: var(--radius); background: var(--flannel); }
.picture { filter: drop-shadow(0 4px 6px rgb(60 40 15 / 0.4)); }
figcaption { min-height: 2.6em; font-size: 0.85rem; line-height: 1.3; text-align: center; }

.fields { display: flex; flex-direction: column; gap: 1rem; }
.fields > label { align-self: start; }
.facts { display: grid; grid-template-columns: minmax(0, 3fr) repeat(2, minmax(0, 2fr)); gap: 0.75rem; }

@media (max-width: 46rem) {
  form { grid-template-columns: minmax(0, 1fr); }
  figure { flex-direction: row; align-items: center; padding: 0.6rem; }
  .picture { flex: none; width: 6.5rem; }
  .facts { grid-template-columns: repeat(2, minmax(0, 1fr)); }
  .facts > :global(:first-child) { grid-column: 1 / -1; }
}
