.desk { align-self: start }

.gauges { display: grid; grid-template-columns: repeat(3, 1fr); gap: 8px; margin: 6px 0 14px; text-align: center }
.gauges dt { color: var(--muted-foreground); font-size: 13px }
.gauges dd { margin: 0; font: 700 24px var(--font-heading) }

.verdict { display: grid; gap: 8px; margin: 4px 0 14px; text-align: center }
.verdict h2 { margin: 0; color: var(--primary-text); font-size: 26px }
.verdict p { margin: 0; font: italic 17px / 1.3 var(--font-heading) }
.verdict .row { justify-content: center }
.verdict ul { display: grid; grid-template-columns: repeat(3, 1fr); gap: 8px; margin: 0; padding: 0 }
.verdict li { display: grid; align-content: start; justify-items: center; gap: 2px; margin: 0; color: var(--muted-foreground); font-size: 13px; line-height: 1.25 }
.verdict :global(li svg) { width: 44px; height: 44px; stroke-width: 1.2; opacity: 0.4 }
.verdict .won { color: inherit; font-weight: 600 }
.verdict .won :global(svg) { color: #a87413; fill: #f5c542; opacity: 1 }

.crew { font-size: 13px; white-space: nowrap }
.crew :global(td), .crew :global(th) { height: 36px; padding: 0 8px; vertical-align: middle }
.cell { display: flex; align-items: center; gap: 6px }
.percent { width: 34px; font-variant-numeric: tabular-nums; text-align: right }
.bar { flex: 1; min-width: 40px; height: 8px; overflow: hidden; border-radius: 4px; background: var(--accent) }
.bar i { display: block; height: 100%; background: #e2a23b }
.bar .high { background: var(--destructive-fill) }

@media (max-width: 640px) {
  .crew :global(td), .crew :global(th) { padding: 0 4px }
  .bar { min-width: 16px }
}
