/* The quilt is as large as fits both the column's width and the window's height. */
.wall {
  --margins: 5.5rem;
  --bars: 13.75rem;
  --warning-room: 0rem;
  display: grid;
  grid-template-columns: 1.9rem minmax(0, 1fr) 3.6rem;
  width: min(100%, max(100dvh - var(--bars) - var(--warning-room), 20rem) * var(--shape) + var(--margins));
  margin: auto;
}

.wall.has-warning { --warning-room: 2.5rem; }
.size-warning { flex: none; align-self: center; padding: 0.3rem 0.75rem; font-size: 0.875rem; line-height: 1.35; }

/* The drawing can round to a pixel less than its box, so the binding's color goes behind it too. */
.quilt { position: relative; background: var(--indigo); box-shadow: 0 0 0 5px var(--indigo), 0 10px 26px 4px rgb(60 40 15 / 0.35); border-radius: 1px; user-select: none; -webkit-user-select: none; }

.row-names, .row-fillers { display: flex; flex-direction: column; }
.row-names span, .row-filler { display: flex; flex-basis: 0; min-height: 0; align-items: center; }
.row-names, .column-names { font: 600 1.05rem var(--font-heading); color: var(--muted-foreground); }
.row-names { grid-column: 1; padding-left: 0.3rem; }
.column-names { grid-column: 2; display: flex; margin-bottom: 0.5rem; text-align: center; }
.column-names span { flex-basis: 0; min-width: 0; }
.row-filler { padding-left: 0.85rem; font-size: 0.85rem; line-height: 1.1; }
.row-filler small { display: block; }

/* The border's share is left blank, so that each label is level with its row or column. */
.row-names::before, .row-fillers::before, .column-names::before { content: ""; flex: var(--before) 0 0; }
.row-names::after, .row-fillers::after, .column-names::after { content: ""; flex: var(--after) 0 0; }

.ruler { grid-column: 2; display: flex; align-items: center; justify-content: center; gap: 0.6rem; margin-top: 0.9rem; font-size: 0.9rem; white-space: nowrap; }
.ruler::before, .ruler::after { content: ""; flex: 1; height: 0.7rem; background: linear-gradient(#8a7c62, #8a7c62) center / 100% 1px no-repeat; }
.ruler::before { border-left: 1px solid #8a7c62; }
.ruler::after { border-right: 1px solid #8a7c62; }

.spot { position: absolute; min-height: 0; padding: 0; border-radius: 0; background: none; cursor: grab; container-type: inline-size; }
.spot:hover { box-shadow: inset 0 0 0 2px rgb(255 255 255 / 0.85); }
.spot[aria-pressed="true"] { z-index: 2; background: none; box-shadow: 0 0 0 2px #fff, 0 0 0 5px #1c1410, 0 4px 16px 5px rgb(0 0 0 / 0.45); }
.spot:focus-visible { z-index: 2; outline: 3px solid var(--cheddar); outline-offset: -3px; }
.is-carrying .spot { cursor: pointer; }
.is-carrying .spot:hover { box-shadow: inset 0 0 0 4px var(--cheddar); }
.spot.is-lifted { background: rgb(251 247 238 / 0.7); }
.spot.is-landing { box-shadow: inset 0 0 0 4px var(--cheddar), inset 0 0 0 6px #1c1410; }

.spot.is-empty { display: grid; place-content: center; color: #6d6049; font: 600 1.1rem var(--font-heading); cursor: pointer; }
.spot.is-empty::before { content: ""; position: absolute; inset: 7%; border: 1.5px dashed #a3936f; border-radius: 4px; background: rgb(255 252 244 / 0.75); }
.spot.is-empty > * { position: relative; }

/* A tag is one line high. A name that doesn't fit beside the number wraps out of sight. */
.tag { position: absolute; inset: auto 1px 10%; display: flex; flex-wrap: wrap; justify-content: center; height: 1.45em; overflow-y: clip; filter: drop-shadow(0 1px 1px rgb(0 0 0 / 0.4)); color: #2b2018; font-size: clamp(0.58rem, 10cqw, 0.78rem); font-weight: 400; line-height: 1.45; white-space: nowrap; }
.tag > * { flex: none; padding: 0 0.3em; background: #fffcf4; }
.tag b { display: flex; align-items: center; gap: 0.35em; }
.tag b > :global(.arrow) { margin-inline: -0.2em; }
.tag > span { max-width: 100%; margin-left: -1px; padding-left: 1px; overflow: hidden; }
.pin { position: absolute; top: 4px; right: 4px; display: grid; place-content: center; width: 1.5rem; height: 1.5rem; border-radius: 50%; background: var(--indigo); box-shadow: 0 0 0 1.5px #fff; color: #fff; font-size: 0.8rem; rotate: 35deg; }

@media (62rem < width <= 76rem) {
  .wall { --bars: 16rem; }
}

@media (max-width: 40rem) {
  .wall { --margins: 4.1rem; grid-template-columns: 1.4rem minmax(0, 1fr) 2.7rem; }
  .row-names { padding-left: 0; font-size: 0.9rem; }
  .row-filler { padding-left: 0.5rem; font-size: 0.7rem; }
}

@container (width < 4.75rem) {
  .tag { bottom: 3px; }
  .pin { top: 2px; right: 2px; scale: 0.7; }
}
