header { display: flex; align-items: center; justify-content: space-between }
h2 { margin: 0; color: var(--primary-text); font-size: 22px; outline: none }
p { margin: 0; font-size: 14px; line-height: 1.3 }

.offer { display: grid; gap: 6px; padding-bottom: 10px; border-bottom: 1px solid var(--border); outline: none }
.answers { display: flex; gap: 8px; margin-top: 2px }
.answers button { flex: 1 }

.squall { display: flex; align-items: center; gap: 6px; font-weight: 600 }
.squall :global(svg) { flex: none }
