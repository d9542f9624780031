.arrange { display: grid; grid-template-columns: 13.5rem minmax(0, 1fr) 20.5rem; height: calc(100dvh - 4rem); min-height: 34rem; }
.middle { display: flex; flex-direction: column; padding: 0.75rem 1rem 0.5rem; background: var(--flannel); gap: 1.1rem; }
.side { display: flex; flex-direction: column; gap: 1.1rem; padding: 1rem; overflow-y: auto; }

@media (max-width: 62rem) {
  .arrange { grid-template-columns: minmax(0, 1fr); height: auto; }
  .middle { order: -1; padding-inline: 0.25rem; }
}
