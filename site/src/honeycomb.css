.honeycomb { display: block; width: 100%; height: 100%; user-select: none }
.pieces { pointer-events: none }

.spot { fill: var(--paper); stroke: #b9ae92; stroke-width: 3; stroke-linejoin: round; cursor: pointer; outline: none; touch-action: manipulation; -webkit-tap-highlight-color: transparent }
.spot.taken { fill: var(--sheet); stroke: var(--rule) }
.spot.fault { fill: #fbd9dc; stroke: var(--alarm); stroke-width: 8; stroke-dasharray: 20 12 }
.spot:focus-visible { stroke: var(--ink); stroke-width: 10 }

@media (hover: hover) {
  .spot:hover { fill: #ffeea8 }
}
