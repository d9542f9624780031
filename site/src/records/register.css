.title { display: flex; align-items: center; gap: 0.75rem; font-weight: 600; text-align: start; }
.picture { flex: none; width: 2.6rem; }
.upright { display: flex; align-items: center; gap: 0.4rem; font-weight: 400; white-space: nowrap; }
.edges, .edges > span { display: inline-flex; gap: 0.25rem; vertical-align: middle; }

/* Blocks are sorted as numbers, but their column is read as words. */
.register :global(th:first-child) { text-align: start; }
.register :global(th:first-child button) { flex-direction: row; justify-content: start; }
.register :global(:is(thead, tbody, tr, th, td)) { --row-background: var(--paper); background-color: var(--paper); }
