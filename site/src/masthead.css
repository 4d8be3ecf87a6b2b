/* A flight's fit in style.css counts on this being no taller than its least height. */
.masthead { display: flex; flex-wrap: wrap; align-items: center; gap: 8px 20px; min-height: var(--masthead-height); padding: 8px 0 }
h1 { margin: 0; color: var(--primary-text); font-size: 28px; letter-spacing: 0 }
.date { display: grid; flex: 1; margin: 0; line-height: 1.25 }
.date b { font: 700 17px var(--font-heading) }
.date span { display: flex; align-items: center; gap: 5px; font-size: 13px }
.tools { display: flex }
.turn { display: flex; justify-content: end; gap: 8px }

@media (max-width: 640px) {
  .masthead { gap: 4px 8px }
  h1 { flex: 1; font-size: 22px }
  .date { order: 1; flex-basis: 100%; min-height: 36px }
  .turn { order: 2; flex-basis: 100%; min-height: 36px }
  .turn button { flex: 1 }
}
