.legend { padding: 12px 16px }
summary { padding: 0; font-size: 0.9375rem; font-weight: 600 }
p { color: var(--muted-foreground); font-size: 0.8125rem; line-height: 1.35 }
b { color: var(--foreground) }

.key { display: grid; grid-template-columns: 84px 1fr; align-items: center; gap: 12px; margin: 8px 0 10px }
rect { fill: var(--well); stroke: var(--wall); stroke-width: 2 }
text { fill: var(--muted-foreground); font-size: 11px }
.spill { fill: url(#hatching); stroke: var(--bad); stroke-dasharray: 3 3 }
.sample { fill: oklch(var(--copy-tone) 260) }

.priorities { display: flex; flex-wrap: wrap; align-items: center; gap: 4px; margin: 0; font-size: 0.75rem }
.priorities b { padding: 2px 6px; border-radius: 4px; background: oklch(var(--copy-tone) var(--hue)); color: #101828 }
