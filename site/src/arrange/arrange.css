.arrange { display: grid; grid-template-columns: 14.5rem minmax(0, 1fr) 20.5rem; height: calc(100dvh - 4rem); min-height: 34rem; }
.supplies { display: grid; grid-template-rows: minmax(13rem, 1fr) minmax(0, auto); grid-template-columns: minmax(0, 1fr); min-height: 0; }
.middle { display: flex; flex-direction: column; padding: 0.75rem 1rem 0.5rem; background: var(--flannel); gap: 0.35rem; }

/* The switches keep their place at the bottom, however long the list of flags gets. */
.side { display: grid; grid-template: auto minmax(9rem, 1fr) auto / minmax(0, 1fr); overflow-y: auto; }

@media (max-width: 76rem) {
  .arrange { grid-template-columns: 13.5rem minmax(0, 1fr) 18rem; }
  .middle { padding-inline: 0.5rem; }
}

@media (max-width: 62rem) {
  .arrange { grid-template-columns: minmax(0, 1fr); height: auto; }
  .supplies { display: contents; }
  .middle { order: -1; padding: 0.5rem 0.25rem 0; gap: 0.5rem; }
  .supplies > :global(.setup) { order: 1; padding-bottom: 7rem; }
}

/* On a phone, the chosen block's buttons take two lines. */
@media (width < 28rem) {
  .supplies > :global(.setup) { padding-bottom: 10rem; }
}
