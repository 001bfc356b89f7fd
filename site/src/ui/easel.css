.easel { position: relative; aspect-ratio: 4 / 3; border-radius: 4px }
svg { position: absolute; inset: 0; width: 100%; height: 100%; overflow: visible; outline: none; touch-action: none; user-select: none }

.target { fill: transparent; outline: none; cursor: move }
.target:hover, .target:focus-visible { stroke: #fff8; stroke-width: 2 }
.outline { fill: none; stroke: #fff; stroke-width: 3; stroke-dasharray: 10 6; pointer-events: none; filter: drop-shadow(0 0 2px #000) }

.handle { fill: #fff; stroke: var(--night); stroke-width: 3 }
.move { cursor: move }
.turn { cursor: grab }
.resize { cursor: nwse-resize }

/* In a short window, the room gives way so that a piece's settings stay in sight. */
@media (min-width: 861px) {
  .easel { width: min(100%, max(320px, (100dvh - 470px) * 4 / 3)); margin-inline: auto }
}
