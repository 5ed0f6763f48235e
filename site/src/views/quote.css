.quote { display: grid; gap: 8px; padding: 12px; border-radius: 10px; background: color-mix(in srgb, var(--good) 9%, var(--card)) }
h3 { font-size: 0.9375rem }
h4 { margin: 0 0 -6px; font-size: 0.8125rem }
p { color: var(--muted-foreground); font-size: 0.8125rem }
ul { display: grid; gap: 4px; margin: 0; padding: 0; list-style: none }
li { display: grid; grid-template-columns: 1fr auto; gap: 0 8px; margin: 0; padding: 7px 8px; border-radius: 7px; background: var(--card); font-size: 0.8125rem }
.covered { grid-column: 1 / -1 }
.left-out { display: grid; gap: 4px; max-height: 10rem; overflow-y: auto }
footer { display: grid; grid-template-columns: auto 1fr; gap: 6px }
footer [aria-pressed] { background: var(--card) }
footer [aria-pressed="true"] { box-shadow: 0 0 0 2px var(--primary) }
