.stamp {
  position: absolute;
  top: 50%;
  left: 50%;
  display: grid;
  justify-items: center;
  padding: 0.25em 0.6em;
  border: 8px double;
  border-radius: 1rem;
  background: #fffffff0;
  color: var(--quiet);
  font: 700 clamp(2rem, 4vw, 3rem) / 1.2 var(--font-heading);
  letter-spacing: 0.08em;
  text-transform: uppercase;
  translate: -50% -50%;
  rotate: -7deg;
  pointer-events: none;
  animation: thump 0.25s 0.3s ease-in backwards;
}

/* This one keeps to a corner, since the player will want to study the office. */
.endless { inset: 1.2rem 0.8rem auto auto; translate: none; rotate: 8deg; color: var(--alarm); font-size: clamp(1.1rem, 2.4vw, 2rem) }

@keyframes thump { from { scale: 2.5; opacity: 0 } }
