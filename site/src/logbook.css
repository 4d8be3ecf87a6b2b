.logbook { container-type: inline-size; grid-area: under; align-self: start; padding-block: 8px }
.controls { display: flex; align-items: center; gap: 8px; height: var(--controls-height) }
.route { flex: 1; min-width: 0 }
.route input { display: block; width: 100%; margin: 0 }

/* The margins are half of the slider's thumb, so that each flagpole stands under its league. */
.places { position: relative; margin: 0 10px; color: var(--muted-foreground); font-size: 11px; line-height: 1; pointer-events: none }
.places span { position: absolute; display: flex; margin-left: -3px }
.places :global(svg) { width: 12px; height: 12px; color: var(--gold); fill: currentColor }

/* The flags hang down into the top margin. The height is in whole lines, so that none is cut in half. */
ol { height: 6lh; margin: 17px 0 0; padding: 0; overflow-y: auto; font-size: 14px; line-height: 20px; list-style: none }
li { display: grid; grid-template-columns: 28px 1fr; gap: 12px; margin: 0 }
li b { color: var(--muted-foreground); font-variant-numeric: tabular-nums; text-align: right }
.bad { color: var(--destructive) }

/* In a short window, the log gives up two lines before the picture shrinks. At its full size, the
   picture is as wide as this sheet with its padding. */
@media (min-width: 1021px) {
  .logbook { padding-block: 4px 6px }
  ol { height: clamp(4lh, round(down, var(--room) - (100cqw + 28px) * 640 / 900, 1lh), 6lh) }
}

/* A wide picture leaves less room under it, and more lines would only bring on a scroll bar. */
@media (min-width: 1241px) and (max-height: 849px) {
  ol { height: 4lh }
}
