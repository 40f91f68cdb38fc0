.board { display: block; width: 100%; height: 100%; user-select: none; overflow: visible }

.rug, .wire { fill: none; stroke: var(--list); stroke-linecap: round }
.rug { stroke-width: 142; opacity: 0.14 }
.wire { stroke-width: 6 }

.hub { color: white }
.hub > circle { fill: var(--list); stroke: white; stroke-width: 4; filter: drop-shadow(0 4px 0 #27243a40) }
.hub text { fill: white; font-size: 19px; font-weight: 700; text-anchor: middle; dominant-baseline: central }

.wire.cut { stroke-width: 4; stroke-dasharray: 0 11; opacity: 0.5 }
.scissors { color: var(--list) }
.scissors > circle { fill: white; stroke: var(--list); stroke-width: 2.5 }

.move { cursor: pointer; outline: none; touch-action: manipulation; -webkit-tap-highlight-color: transparent }
.move[aria-disabled="true"] { cursor: default; opacity: 1 }
.move[aria-disabled="true"] .scissors { opacity: 0 }
.move:focus-visible g > circle { stroke: var(--ink); stroke-width: 5 }
.hub, .scissors { transition: scale 0.12s, opacity 0.2s }
.aimed .hub { scale: 1.12 }
.aimed .scissors { scale: 1.45 }

.next-wave { fill: #ffd84d55; stroke: var(--alarm); stroke-width: 3.5; stroke-dasharray: 12 8; pointer-events: none }

.hinted g > circle { stroke: var(--typing); stroke-width: 8 }
.hinted .hub { animation: beckon 0.5s infinite alternate }
.hinted .scissors { scale: 1.7; animation: beckon 0.5s infinite alternate }

@keyframes beckon { to { scale: 1.2 } }
