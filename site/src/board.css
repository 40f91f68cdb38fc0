.board { display: block; width: 100%; height: 100%; user-select: none; overflow: visible }

.rug, .wire { fill: none; stroke: var(--list); stroke-linecap: round }
.rug { stroke-width: 142; opacity: 0.14 }
.wire { stroke-width: 6 }

.hub { color: white }
.hub > circle { fill: var(--list); stroke: white; stroke-width: 4; filter: drop-shadow(0 4px 0 #27243a40) }
.hub text { fill: white; font-size: 19px; font-weight: 700; text-anchor: middle; dominant-baseline: central }
