.outlook { margin-top: 10px }
.totals { display: flex; justify-content: space-between; gap: 16px; margin: 0; font-size: 14px }
.totals b { font: 700 18px var(--font-heading); white-space: nowrap }
.totals > :last-child { text-align: right }

.gauge { position: relative; height: 10px; margin: 6px 0 10px; border-radius: 5px; background: var(--secondary) }
.gauge div { height: 100%; border-radius: 5px; background: var(--warning-mark); transition: width 0.2s }
.gauge.enough div { background: var(--success-mark) }
.gauge i { position: absolute; top: -4px; width: 3px; height: 18px; border-radius: 2px; background: var(--foreground) }

.advice {
  display: flex;
  align-items: center;
  gap: 10px;
  min-height: 46px;
  margin: 0;
  padding: 4px 12px;
  border-radius: 8px;
  background: var(--warning-soft);
  font-size: 14px;
  line-height: 1.3;
}

.advice :global(svg) { flex: none; color: var(--gold) }

.corners { display: grid; grid-template-columns: repeat(4, 1fr); gap: 8px; margin: 14px 0 }
.corners div { padding-left: 8px; border-left: 5px solid }
.corners dt { font-size: 13px; font-weight: 600 }
.corners dt span { font-weight: 400; white-space: nowrap }
.corners dd { margin: 0; font: 700 20px var(--font-heading); white-space: nowrap }

@media (max-width: 640px) {
  .totals b, .corners dt span { display: block }
  .corners dd { font-size: 17px }
}
