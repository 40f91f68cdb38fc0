.stamp {
  position: absolute;
  top: 50%;
  left: 50%;
  display: grid;
  justify-items: center;
  padding: 0.25em 0.6em;
  border: 8px double;
  border-radius: 1rem;
  background: #fffffff0;
  color: var(--quiet);
  font: 700 clamp(2rem, 4vw, 3rem) / 1.2 var(--font-heading);
  letter-spacing: 0.08em;
  text-transform: uppercase;
  translate: -50% -50%;
  rotate: -7deg;
  pointer-events: none;
  animation: thump 0.25s 0.3s ease-in backwards;
}

.endless { color: var(--alarm); rotate: 6deg }

@keyframes thump { from { scale: 2.5; opacity: 0 } }
