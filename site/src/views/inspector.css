.inspector { display: grid; align-content: start; gap: 10px; padding: 14px 16px 16px; outline: none }
.queue { display: flex; flex-wrap: wrap; gap: 4px; max-height: 10rem; margin: -3px; padding: 3px; overflow-y: auto }
.queue button { padding-inline: 8px; font-size: 0.75rem }
.queue [aria-pressed="true"] { border-color: var(--primary); box-shadow: 0 0 0 1px var(--primary) }

header { display: flex; align-items: center; justify-content: space-between; min-height: 42px; padding-top: 10px; border-top: 1px solid var(--border) }
h3 { display: flex; align-items: center; gap: 8px; font-size: 1.125rem }
.facts { display: flex; flex-wrap: wrap; gap: 4px; margin-top: -4px }
