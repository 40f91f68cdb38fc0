/* These times match the beats in session.stet. */
.envelope {
  fill: var(--typing);
  stroke: var(--ink);
  stroke-width: 2.5;
  stroke-linejoin: round;
  opacity: 0;
  pointer-events: none;
  transform: translateY(30px) rotate(var(--tilt)) translateY(-30px);
  animation: fly 600ms ease-in-out;
}

.hurried .envelope { animation-duration: 300ms }
.yours .envelope { fill: #9cc0ff; animation: fly 380ms linear }

@keyframes fly {
  from { translate: var(--from); scale: 0.5; opacity: 1 }
  50% { translate: var(--via); scale: 1.1; rotate: -8deg }
  to { translate: var(--to); scale: 0.8; rotate: 8deg; opacity: 1 }
}
