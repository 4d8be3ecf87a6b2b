.profile { display: grid; gap: 4px }
header { display: flex; flex-wrap: wrap; align-items: center; gap: 0 8px; font-size: 13px }
h2 { margin: 0; font-size: 20px }
.family { flex: 1 }
.nature { min-height: 2.6em; margin: 0; font-size: 13px; line-height: 1.3 }

.strength { color: light-dark(#1c6e5a, #7fd6bd) }
.tiredness { color: light-dark(#b8461b, #f7a27e) }

.chart { width: 100%; overflow: visible; color: var(--muted-foreground) }
.chart text { fill: currentColor; font-size: 11px }
.chart .end { font-size: 14px; font-weight: 700 }
.chart polyline { fill: none; stroke: currentColor; stroke-width: 2.5; stroke-linejoin: round }
.chart circle { fill: currentColor }
.chart polygon { fill: currentColor; opacity: 0.12 }
.grid { fill: none; stroke: var(--border) }
.gone { fill: var(--secondary) }
.limit { stroke: currentColor; stroke-dasharray: 3 4; opacity: 0.6 }

@media (max-width: 640px) {
  .today { flex-basis: 100% }
  .chart text, .chart .end { font-size: 16px }
}
