.basket { display: flex; flex-direction: column; gap: 0.75rem; padding: 1rem; overflow-y: auto; }
.heading { display: flex; align-items: center; justify-content: space-between; white-space: nowrap; }
.is-landing { box-shadow: inset 0 0 0 4px var(--cheddar); }
.basket > p { font-size: 0.875rem; }
ul { display: grid; grid-template-columns: repeat(auto-fill, minmax(5rem, 1fr)); gap: 0.75rem; margin: 0; padding: 0; list-style: none; }

.waiting { display: flex; flex-direction: column; align-items: stretch; gap: 0; width: 100%; padding: 0; background: none; font-size: 0.78rem; line-height: 1.3; text-align: left; cursor: grab; user-select: none; -webkit-user-select: none; }
.waiting strong { overflow: hidden; white-space: nowrap; text-overflow: ellipsis; }
.waiting small { font-size: 0.75rem; color: var(--muted-foreground); }
.picture { position: relative; margin-bottom: 0.35rem; filter: drop-shadow(0 2px 3px rgb(60 40 15 / 0.35)); transition: rotate 0.15s; }
.picture > :global(.arrow) { position: absolute; top: 5px; left: 5px; font-size: 0.9rem; }
.waiting:hover .picture { rotate: -2deg; }
.waiting[aria-pressed="true"] .picture { outline: 3px solid #1c1410; outline-offset: 2px; rotate: -3deg; }

/* One row that scrolls sideways keeps the basket next to the quilt. */
@media (max-width: 62rem) {
  .basket { gap: 0.25rem; padding-bottom: 0; }
  ul { grid-template-columns: none; grid-auto-flow: column; grid-auto-columns: 5.25rem; margin-inline: -1rem; padding: 0.5rem 1rem; overflow-x: auto; }
}
