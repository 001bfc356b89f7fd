.dial { flex: none; width: 112px }
svg { display: block; width: 100%; border-radius: 12px; cursor: grab; touch-action: none; user-select: none }
svg[aria-disabled="true"] { opacity: 0.4; cursor: default }
circle { fill: #2d2634; stroke: #5a4d44; stroke-width: 1.5 }
polyline { fill: none; stroke: var(--brass); stroke-width: 2; stroke-linecap: round; stroke-linejoin: round }
path { fill: var(--brass) }
text { fill: var(--muted-foreground); font-size: 10px; text-anchor: middle; dominant-baseline: central }
text.chosen { fill: var(--brass); font-weight: 700 }
text.name { fill: var(--foreground); font-size: 12px }

@media (max-width: 860px) {
  .dial { width: 96px }
}
