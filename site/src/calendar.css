.brushes { display: grid; grid-template-columns: repeat(5, 1fr); gap: 6px }

.brushes button {
  display: flex;
  align-items: center;
  justify-content: center;
  gap: 6px;
  height: 36px;
  border-radius: 8px;
  background: var(--fill);
  color: var(--mark);
  font-weight: 600;
}

.brushes [aria-pressed=true] { box-shadow: 0 0 0 2px var(--card), 0 0 0 4px var(--mark) }
.brushes button:disabled { opacity: 0.45; box-shadow: none; cursor: not-allowed }
.brush-hint { margin: 8px 0 4px; font-size: 13px; text-align: center }

.calendar { font-size: 13px; user-select: none; --figures: repeat(3, 50px); --names: 102px }
.line { display: grid; grid-template-columns: var(--names) 1fr var(--figures); align-items: center }
.months { color: var(--muted-foreground); font: italic 14px var(--font-heading); text-align: center }
.months div { display: grid; grid-template-columns: repeat(3, 1fr) }
.months div span, .on-the-day { margin: 0 3px; border-bottom: 1px solid var(--border) }
.on-the-day, .nestling { grid-column: 3 / -1 }
.heads > span { color: var(--muted-foreground); font-size: 11px; text-align: right }

.weeks { display: grid; grid-template-columns: repeat(12, minmax(0, 1fr)); align-self: stretch }
.week-head { display: grid; justify-items: center; margin: 2px 1px; padding: 1px 0 3px; border-radius: 6px; font-size: 11px }
.week-head.now { background: var(--selected); box-shadow: inset 0 0 0 1.5px var(--primary) }
.week-head :global(svg), .unknown { width: 16px; height: 16px; line-height: 16px; text-align: center }
.unknown, .weather-fair { color: var(--muted-foreground) }
.weather-breezy { color: var(--success) }
.weather-rainy { color: light-dark(#2f64b5, #8db8f5) }
.weather-scorching { color: var(--destructive) }

/* A drag finds its row by this height, so every line must have the same one, with no gaps. */
.goose-line { height: 34px; border-radius: 6px }
.goose-line.ends-family { box-shadow: 0 1px 0 var(--border) }
.goose-line.chosen { background: var(--selected) }
.goose-line .weeks { touch-action: pan-y pinch-zoom }
.who { display: flex; justify-content: start; align-items: center; gap: 6px; padding-left: 3px; font-weight: 600; line-height: 1.1; text-align: left }
.who small { display: block; color: var(--muted-foreground); font-size: 11px; font-weight: 400 }
.figure { padding-right: 3px; font-variant-numeric: tabular-nums; text-align: right }

.day {
  position: relative;
  display: grid;
  place-items: center;
  margin: 3px 1px;
  border-radius: 5px;
  background: var(--fill);
  color: var(--mark);
  cursor: crosshair;
}

.day :global(svg) { width: 14px; height: 14px }
.day.outing-rest :global(svg) { opacity: 0.45 }
.day.in-nest { background: none; box-shadow: inset 0 0 0 1.5px var(--fill); color: var(--muted-foreground) }
.day.past { opacity: 0.45; cursor: not-allowed }
.day.stroked:not(.past), .day:not(.past):hover { box-shadow: inset 0 0 0 1.5px var(--mark) }

.day.wasted::after {
  content: "!";
  position: absolute;
  top: -3px;
  right: -1px;
  width: 12px;
  border-radius: 6px;
  background: #c5221f;
  color: white;
  font: 700 10px / 12px var(--font-sans);
  text-align: center;
}

@media (max-width: 640px) {
  .brushes button { flex-direction: column; gap: 0; height: 46px; font-size: 12px }
  .calendar { --figures: 42px; --names: 56px; font-size: 12px }
  .strength, .tired, .on-the-day, .who :global(.portrait) { display: none }
  .nestling { font-size: 10px; line-height: 1 }
}
