section { padding: 1rem 1rem 0.75rem; }
button { width: 100%; min-height: 2.6rem; font-size: 1rem; }
.note { display: grid; align-items: center; min-height: 1.75rem; margin-bottom: -0.4rem; color: var(--muted-foreground); text-align: center; }
small { font-size: 0.78rem; }
progress { width: 100%; }
