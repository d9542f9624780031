.tools { display: flex; flex: none; align-items: center; justify-content: center; gap: 0.65rem; min-height: 3.4rem; padding: 0 0.5rem; border-radius: var(--radius); outline: none; text-align: center; }
.has-block { background: var(--card); box-shadow: 0 1px 4px rgb(60 40 15 / 0.25); text-align: left; }
.picture { flex: none; width: 2.4rem; }
.chosen { flex: 1; min-width: 0; line-height: 1.25; }
.chosen > * { display: block; overflow: hidden; white-space: nowrap; text-overflow: ellipsis; }
.chosen .prompt { color: var(--primary-text); font-weight: 600; }
.buttons, .buttons > div { display: flex; }

/* On a tablet, the block's name and its buttons each get a line. */
@media (62rem < width <= 76rem) {
  .tools { flex-wrap: wrap; align-content: center; row-gap: 0; min-height: 5.5rem; }
  .chosen { flex-basis: 70%; }
}

/* On a narrow screen, the buttons stay under the thumb while the page scrolls. */
@media (max-width: 62rem) {
  .tools { position: fixed; inset: auto 0.5rem 0.5rem; z-index: 5; flex-wrap: wrap; gap: 0.25rem 0.65rem; padding: 0.5rem; }
  .tools:not(.has-block) { position: static; order: 1; min-height: 0; padding-top: 0; font-size: 0.85rem; }
  .has-block { box-shadow: 0 2px 16px rgb(60 40 15 / 0.5); }
  .chosen { flex-basis: 14rem; }
}

/* Seven buttons don't fit across a phone, so they take two lines and keep their sizes. */
@media (pointer: coarse) and (width < 28rem), (width < 23rem) {
  .buttons { flex-direction: column; align-items: center; }
}
