.honeycomb { display: block; width: 100%; height: 100%; user-select: none }

.cell { fill: #fffdf8cc; stroke: #b9ae92; stroke-width: 3; stroke-linejoin: round }

.spot { fill: transparent; stroke-linejoin: round; cursor: pointer; outline: none; touch-action: manipulation; -webkit-tap-highlight-color: transparent }
.fault { fill: #cf2e3c22; stroke: var(--alarm); stroke-width: 9; stroke-dasharray: 22 12 }

@media (hover: hover) {
  .spot:hover { fill: #ffd84d40 }
}
