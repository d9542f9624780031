section { display: flex; flex-direction: column; gap: 0.5rem; padding: 0.25rem 1rem 1rem; }
.flags { overflow-y: auto; }
.rules { padding-top: 0.9rem; border-top: 2px dashed var(--thread); }
ol { margin: 0 -0.5rem; padding: 0; list-style: none; }
ol:empty { display: none; }

.flag { display: flex; align-items: center; gap: 0.65rem; width: 100%; padding: 0.3rem 0.5rem; text-align: left; }
button.flag:hover { background: var(--flannel); }
.words { flex: 1; min-width: 0; font-size: 0.875rem; line-height: 1.3; white-space: normal; overflow-wrap: anywhere; }
.words > * { display: block; }
.words strong { font-weight: 600; }
.words small { font-size: 0.78rem; font-weight: 400; color: var(--muted-foreground); }

.all-clear { display: flex; align-items: center; gap: 0.5rem; padding: 0.6rem 0.75rem; border-radius: var(--radius); background: #e2eedf; color: #24512f; font-size: 0.875rem; }
.rules label { font-size: 0.875rem; font-weight: 400; }
.under { margin-left: 1.25rem; }
.no-room { font-size: 0.8rem; color: var(--muted-foreground); }
