.stamp {
  position: absolute;
  top: 50%;
  left: 50%;
  display: grid;
  justify-items: center;
  padding: 0.25em 0.6em;
  border: 8px double;
  border-radius: 1rem;
  background: #fffffff0;
  color: var(--quiet);
  font: 700 clamp(2rem, 4vw, 3rem) / 1.2 var(--font-heading);
  letter-spacing: 0.08em;
  text-transform: uppercase;
  translate: -50% -50%;
  rotate: -7deg;
  pointer-events: none;
  animation: thump 0.25s 0.3s ease-in backwards;
}

/* This one is small, and falls only a little way, so that it stays inside the bar. */
.endless { --lift: 1.15; inset: auto 0.15rem 0.35rem auto; padding: 0.1em 0.4em; border-width: 4px; border-radius: 0.5rem; translate: none; rotate: -4deg; color: var(--alarm); font-size: 0.95rem }

@keyframes thump { from { scale: var(--lift, 2.5); opacity: 0 } }
