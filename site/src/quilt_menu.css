.choices { display: flex; flex-direction: column; gap: 0.1rem; }
.choices > :global(button) { justify-content: start; }
small { margin-top: 0.4rem; padding: 0.6rem 0.75rem 0; border-top: 1px dashed var(--thread); line-height: 1.35; }
