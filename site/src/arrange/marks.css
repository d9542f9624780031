.marks { position: absolute; inset: 0; z-index: 3; pointer-events: none; }
.mark { position: absolute; }
.flag-number { position: absolute; top: 9%; left: 9%; z-index: 1; box-shadow: 0 0 0 2px #fff, 0 2px 5px 2px rgb(0 0 0 / 0.45); }

.is-seam::before { content: ""; position: absolute; inset: -2px; border-radius: 3px; background: repeating-linear-gradient(45deg, var(--flag-fabric) 0 6px, #fff 6px 10px); box-shadow: 0 0 0 1px #fff, 0 0 4px 1px rgb(0 0 0 / 0.5); }
.is-seam.is-maker::before { background: repeating-linear-gradient(45deg, var(--flag-maker) 0 6px, #fff 6px 10px); }
.is-seam .flag-number { top: 50%; left: 50%; translate: -50% -50%; }

/* One seam can have both kinds of flag, so a maker's number sits off center. */
.is-seam.is-maker .flag-number { left: calc(50% + 1.5rem); }
.is-seam.is-maker.runs-down .flag-number { top: calc(50% - 1.5rem); left: 50%; }

@media (max-width: 40rem) {
  .flag-number { scale: 0.72; }
  .mark:not(.is-seam) .flag-number { top: 0; left: 0; }
}
