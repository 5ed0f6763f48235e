.tank { display: block; width: 100%; overflow: visible; user-select: none }
path { transition: d 0.4s ease }
text { font-size: 10.5px; font-weight: 600; dominant-baseline: central }
.gib { text-anchor: end }
.walls { fill: var(--well); stroke: var(--well-edge); stroke-width: 1.5 }

.copy { cursor: pointer; outline: none }
.copy path { fill: oklch(var(--copy-tone) var(--hue)); stroke: var(--card); stroke-width: 1.5 }
.copy text { fill: #101828 }
.copy .gib { font-weight: 400 }
.copy:hover path, .copy.sibling path { fill: oklch(0.72 0.16 var(--hue)) }
.copy[aria-pressed="true"] path { fill: oklch(0.5 0.15 var(--hue)) }
.copy[aria-pressed="true"] text { fill: white }
.copy:focus-visible path { stroke: var(--foreground); stroke-width: 3 }

.overflow { fill: color-mix(in srgb, var(--bad) 24%, transparent) }
.ghost-band { color: var(--bad); pointer-events: none }
.ghost-band.fits { color: var(--good) }
.ghost-band text { fill: currentColor }
.ghost-band path { fill: currentColor; fill-opacity: 0.05; stroke: currentColor; stroke-opacity: 0.7; stroke-dasharray: 3 3 }
