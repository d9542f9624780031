.sheet { max-width: 54rem; margin: auto; }
.overview { display: grid; grid-template-columns: minmax(0, 1fr) minmax(0, 1.1fr); align-items: start; gap: 2rem; }
.facts { display: flex; flex-direction: column; align-items: start; gap: 0.7rem; overflow-wrap: anywhere; }
.kicker { font-size: 0.72rem; font-weight: 600; letter-spacing: 0.14em; text-transform: uppercase; color: var(--primary-text); }
h2 { font-size: 2rem; line-height: 1.1; }
.makers { font: italic 1.05rem/1.35 var(--font-heading); }
dl { display: grid; grid-template-columns: auto 1fr; gap: 0.15rem 1.25rem; margin: 0; }
dt { margin: 0; font-size: inherit; font-weight: 400; color: var(--muted-foreground); }
dd { margin: 0; font-weight: 600; }
.how { font-size: 0.875rem; line-height: 1.35; }
.picture { border: 4px solid var(--indigo); justify-self: end; width: 100%; background: var(--indigo); }

ul, ol { margin: 0; padding: 0; list-style: none; }
li { margin: 0; }
.cautions { padding: 0.4rem 0.75rem; border-left: 3px solid var(--cheddar); background: #fdf4df; font-size: 0.875rem; }
.cautions:empty { display: none; }

.part { display: flex; flex-direction: column; gap: 0.7rem; margin-top: 1.5rem; padding-top: 1rem; border-top: 2px dashed var(--thread); break-inside: avoid; }
h3 { font-size: 1.3rem; }
.yardage { display: flex; align-items: center; gap: 0.6rem; }
.cuts { columns: 17rem; }
.cuts small { color: var(--muted-foreground); }

/* Each line has a box to tick on paper. */
.cuts li, .steps li { position: relative; padding: 0.12rem 0 0.12rem 1.5rem; break-inside: avoid; }
.cuts li::before, .steps li::before { content: ""; position: absolute; top: 0.42em; left: 0; width: 0.9em; height: 0.9em; border: 1.5px solid #8a7c62; border-radius: 2px; }

@media screen {
  .desk { min-height: calc(100dvh - 4rem); padding: 1.5rem 0.5rem 3rem; background: var(--flannel); }
  .sheet { padding: clamp(1rem, 4vw, 2.75rem); background: #fff; box-shadow: 0 2px 12px rgb(60 40 15 / 0.25); font-size: 1rem; }
}

@media screen and (max-width: 40rem) {
  .overview { grid-template-columns: minmax(0, 1fr); gap: 1rem; }
}

@media print {
  .sheet { font-size: 10.5pt; }
  button { display: none; }
  .part { margin-top: 0.8rem; padding-top: 0.6rem; gap: 0.4rem; }
}
