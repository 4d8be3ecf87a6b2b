.handbook { width: min(640px, 100% - 24px); max-width: none }
h2 { font-size: 24px; outline: none }
h3 { margin: 14px 0 4px; color: var(--primary-text); font: 700 17px var(--font-heading) }
ul { margin: 0; font-size: 14px }
