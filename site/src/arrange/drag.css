.held { position: fixed; z-index: 10; width: min(6.5rem, 18vw); translate: -50% -50%; rotate: -4deg; filter: drop-shadow(0 8px 10px rgb(0 0 0 / 0.5)); pointer-events: none; }
