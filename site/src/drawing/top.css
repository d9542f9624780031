.top { display: block; width: 100%; height: auto; }
.strip, .plain-patch { fill: none; }
.strip, .plain-patch, .border { stroke: rgb(70 45 20 / 0.35); stroke-width: 0.4; }

@media (prefers-reduced-motion: no-preference) {
  .sewn { transition: transform 0.4s cubic-bezier(0.3, 0.7, 0.2, 1); }
}
