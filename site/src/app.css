.app { min-height: 100dvh; background: var(--paper); }
main { padding: 0; max-width: none; }
main > .alert { display: flex; flex-wrap: wrap; align-items: center; gap: 0.5rem; margin: 0.75rem; }
main > .alert p { flex: 1 1 20rem; }

.masthead {
  display: flex;
  align-items: center;
  gap: 0.75rem;
  height: 4rem;
  padding: 0 1rem;
  border-bottom: 2px dashed var(--thread);
}

.titles { flex: 1 1 12rem; min-width: 0; }
h1 { margin: 0.2rem 0 0; font: 600 0.68rem var(--font-sans); letter-spacing: 0.14em; text-transform: uppercase; color: var(--primary-text); }

.titles input {
  width: 100%;
  max-width: 26rem;
  height: 1.9rem;
  min-height: 0;
  margin-left: -0.3rem;
  padding: 0 0.25rem;
  border-color: transparent;
  background: none;
  box-shadow: none;
  font: 600 1.35rem var(--font-heading);
  text-overflow: ellipsis;
}

.titles input:hover { border-color: var(--thread); }
.buttons { display: flex; flex: 1 1 12rem; justify-content: end; gap: 0.15rem; }
.screens { flex: none; border: 0; box-shadow: none; }
.screen { margin: 0; padding: 0; outline: none; }

@media (max-width: 52rem) {
  .masthead { flex-wrap: wrap; gap: 0.25rem 0.6rem; height: auto; padding-top: 0.4rem; }
  .titles { flex-basis: 0; }
  .titles input { font-size: 1.05rem; }
  .buttons { flex: none; gap: 0; }
  .screens { order: 1; width: 100%; justify-content: center; }
}

@media (width < 22rem) {
  .screens { gap: 0; justify-content: space-between; }
}

@media print {
  .app { min-height: 0; background: none; }
  .masthead, main > .alert { display: none; }
}
