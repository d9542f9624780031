.records { display: grid; grid-template-columns: minmax(0, 1fr) 18rem; align-items: start; gap: 2.5rem; max-width: 76rem; margin: auto; padding: 1.5rem 1.25rem 4rem; }
section, aside { display: flex; flex-direction: column; gap: 0.75rem; }
aside { gap: 1.75rem; }
ul { margin: 0; padding: 0; list-style: none; }

.maker { display: flex; align-items: baseline; justify-content: space-between; gap: 0.75rem; padding: 0.4rem 0; border-bottom: 1px dashed var(--thread); font-size: 0.9rem; }
.maker strong { min-width: 0; overflow-wrap: anywhere; }
.maker small { flex: none; color: var(--muted-foreground); }

@media (max-width: 62rem) {
  .records { grid-template-columns: minmax(0, 1fr); }
}
