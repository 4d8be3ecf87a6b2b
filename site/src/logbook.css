.logbook { grid-area: under; align-self: start; padding-block: 8px }
.controls { display: flex; align-items: center; gap: 8px }
.controls input { flex: 1; min-width: 0 }

ol { height: 122px; margin: 6px 0 0; padding: 0; overflow-y: auto; font-size: 14px; list-style: none }
li { display: grid; grid-template-columns: 28px 1fr; gap: 12px; margin: 0 }
li b { color: var(--muted-foreground); font-variant-numeric: tabular-nums; text-align: right }
.bad { color: var(--destructive) }
