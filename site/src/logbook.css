.logbook { container-type: inline-size; grid-area: under; align-self: start; padding-block: 8px }
.controls { display: flex; align-items: center; gap: 8px; height: var(--controls-height) }
.route { flex: 1; min-width: 0 }
.route input { display: block; width: 100%; margin: 0 }

/* The margins are half of the slider's thumb, so that each flagpole stands under its league. */
.places { position: relative; margin: 0 10px; color: var(--muted-foreground); font-size: 11px; line-height: 1; pointer-events: none }
.places span { position: absolute; display: flex; margin-left: -3px }
.places :global(svg) { width: 12px; height: 12px; color: var(--gold); fill: currentColor }

/* The flags hang down into the top margin. The log is as tall as the space that's left for it,
   within its fewest and most lines. In a narrow window the page scrolls, so space never runs out. */
ol {
  --fewest: calc(var(--fewest-log-lines) * 1lh);
  --most: calc(var(--most-log-lines) * 1lh);
  --space: var(--most);

  height: clamp(var(--fewest), var(--space), var(--most));
  margin: var(--flags-height) 0 0;
  padding: 0;
  overflow-y: auto;
  font-size: 14px;
  line-height: var(--log-line-height);
  list-style: none;
}

li { display: grid; grid-template-columns: 28px 1fr; gap: 12px; margin: 0 }
li b { color: var(--muted-foreground); font-variant-numeric: tabular-nums; text-align: right }
.bad { color: var(--destructive) }

@media (min-width: 1021px) {
  .logbook { padding-block: var(--logbook-padding-top) var(--logbook-padding-bottom) }

  /* The log gives up lines before the picture shrinks, so its space is what a full picture leaves,
     in whole lines. At its full size, the picture is as wide as this sheet with its padding. */
  ol {
    --full-width: calc(100cqw + 2 * var(--sheet-padding-x));
    --full-height: calc(var(--full-width) * var(--picture-height) / var(--picture-width));
    --space: round(down, var(--room) - var(--full-height), 1lh);
  }
}

/* A wide picture leaves less room under it, and more lines would only bring on a scroll bar. */
@media (min-width: 1241px) and (max-height: 849px) {
  ol { --space: var(--fewest) }
}
