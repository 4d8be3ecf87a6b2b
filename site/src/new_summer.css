.choices { display: grid; gap: 8px }
.choice { display: grid; grid-template-columns: 1fr auto; gap: 0 12px; padding: 10px 14px; border: 1px solid var(--border); border-radius: 10px; text-align: left }
.choice:hover { border-color: var(--primary); background: var(--selected) }
.choice b { font: 700 18px var(--font-heading) }
.choice small { grid-column: 1 / -1; color: var(--muted-foreground) }
.crowns { display: flex; gap: 3px; color: var(--input) }
.crowns :global(.won) { color: #a87413; fill: #f5c542 }
