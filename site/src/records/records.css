.records { display: grid; grid-template-columns: minmax(0, 1fr) 18rem; align-items: start; gap: 2.5rem; max-width: 76rem; margin: auto; padding: 1.5rem 1.25rem 4rem; }
section, aside { display: flex; flex-direction: column; gap: 0.75rem; }
aside { gap: 1.75rem; }
ul { margin: 0; padding: 0; list-style: none; }

.maker { display: flex; align-items: baseline; justify-content: space-between; gap: 0.75rem; padding: 0.4rem 0; border-bottom: 1px dashed var(--thread); font-size: 0.9rem; }
.maker strong { min-width: 0; overflow-wrap: anywhere; }
.maker small { flex: none; color: var(--muted-foreground); }

.heading { display: flex; align-items: center; justify-content: space-between; }
.fabric { display: flex; align-items: center; gap: 0.6rem; width: calc(100% + 0.8rem); margin-inline: -0.4rem; padding: 0.3rem 0.4rem; font-size: 0.9rem; text-align: left; }
.fabric:hover { background: var(--flannel); }
.fabric strong { flex: 1; min-width: 0; font-weight: 500; overflow-wrap: anywhere; }
.fabric small { color: var(--muted-foreground); }

@media (max-width: 72rem) {
  .records { grid-template-columns: minmax(0, 1fr); }
}
