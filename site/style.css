@import "stet/look";

@palette { color: #8c2f4b; gray: warm }

:root {
  --font-heading: "Iowan Old Style", "Palatino Linotype", Georgia, "Liberation Serif", serif;
  --gold: light-dark(#b9861b, #e8b84a);
}

/* Whether a flight fits the window is worked out from these sizes, so masthead.css and logbook.css
   take theirs from here. */
:root {
  /* The same as in art/pen.stet. */
  --picture-width: 900;
  --picture-height: 640;

  --masthead-height: 64px;
  --sheet-padding-x: 14px;
  --controls-height: 2rem;
  --flags-height: 17px;
  --log-line-height: 20px;
  --fewest-log-lines: 4;
  --most-log-lines: 6;
}

@media (pointer: coarse) {
  :root { --controls-height: 2.75rem }
}

html, body { background: light-dark(#f6eedf, #110e10) }

h2 { font-family: var(--font-heading); letter-spacing: 0 }

.page { max-width: 1400px; margin: 0 auto; padding: 0 20px 20px }

main { display: grid; grid-template: "stage desk" auto "under desk" 1fr / minmax(0, 1fr) minmax(0, 1fr); gap: 12px 16px }
main.flying { grid-template-columns: minmax(0, 3fr) minmax(0, 2fr) }
.stage { grid-area: stage }
.desk { grid-area: desk }
.desk-head { display: flex; align-items: center; justify-content: space-between; margin: -4px 0 12px; border-bottom: 1px solid var(--border) }
.desk-head [role=tablist] { border: 0; box-shadow: none }
.desk-head [role=tab] { font: 700 18px var(--font-heading) }
.desk [role=tabpanel] { padding: 0; margin: 0 }
.sheet { padding: 12px var(--sheet-padding-x); border-radius: 14px; background: var(--card); box-shadow: 0 1px 3px #3a2f3d26 }

.stage { container-type: inline-size; position: relative; overflow: hidden; border-radius: 14px; box-shadow: 0 1px 3px #3a2f3d40 }
.stage canvas { display: block; width: 100%; aspect-ratio: var(--picture-width) / var(--picture-height) }

.letter {
  position: absolute;
  top: 5%;
  right: 3%;
  width: 49%;
  margin: 0;
  padding: 2.6cqw 3cqw;
  border: 0;
  border-radius: 3px;
  background: #fffaf0;
  box-shadow: 0 3px 10px #3a2f3d40;
  color: #3a2f3d;
  font: italic max(12px, 2.7cqw) / 1.3 var(--font-heading);
  rotate: 1.5deg;
}

.letter p { margin: 0 }
.letter footer { margin-top: 0.3em; color: #8c2f4b; font-weight: 700; text-align: right }

/* A week's forecast pops up over the calendar, and mustn't take the clicks that are meant for it. */
.floating-panel:has([role=tooltip]), [role=tooltip] { pointer-events: none }

.portrait { flex: none; width: 26px; height: 26px; border-radius: 50% }

/* The harder an outing, the warmer its color. */
.outing-rest { --fill: light-dark(#f1eee9, #332e31); --mark: light-dark(#6b6259, #c4bab0) }
.outing-paddle { --fill: light-dark(#c9e7f5, #1f4456); --mark: light-dark(#175a7a, #b4e1f5) }
.outing-laps { --fill: light-dark(#fae39a, #5c4a12); --mark: light-dark(#725200, #fbe29a) }
.outing-haul { --fill: light-dark(#f7b184, #77391a); --mark: light-dark(#7a2f05, #ffd2b5) }
.outing-nursery { --fill: light-dark(#f3d0ea, #582d50); --mark: light-dark(#8a2a72, #f7c8ec) }

@media (min-width: 1021px) {
  /* The desk is on the right, and toasts mustn't cover the advice at its foot. */
  .toasts { --toasts-inset: auto auto 1rem 1rem }

  main.flying {
    --picture-gap: 8px;
    --logbook-padding-top: 4px;
    --logbook-padding-bottom: 6px;

    /* The height that the picture and the log's lines have between them. Below 600px, the page
       scrolls instead. */
    --room: calc(
      max(100dvh, 600px) - var(--masthead-height) - var(--picture-gap) - var(--logbook-padding-top)
        - var(--controls-height) - var(--flags-height) - var(--logbook-padding-bottom)
    );

    row-gap: var(--picture-gap);
  }

  /* The picture shrinks only to leave room for the log's fewest lines. */
  .flying .stage {
    --tallest: calc(var(--room) - var(--fewest-log-lines) * var(--log-line-height));

    justify-self: center;
    width: min(100%, var(--tallest) * var(--picture-width) / var(--picture-height));
  }
}

@media (max-width: 1020px) {
  main { grid-template: "stage" "desk" "under" / minmax(0, 1fr); max-width: 720px; margin: 0 auto }
  main.flying { grid-template: "stage" "under" "desk" / minmax(0, 1fr) }
}

@media (max-width: 640px) {
  .page { padding: 0 8px 16px }
  .sheet { padding: 10px 8px }

  /* The ropes stay in reach while the list of geese is scrolled. */
  @media (min-height: 600px) {
    .doing-ropes { display: flex; flex-direction: column }
    .doing-ropes .stage { position: sticky; top: 0; z-index: 1 }
  }
}
