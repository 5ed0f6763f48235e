.tank { display: block; width: 100%; overflow: visible }
.walls { fill: var(--well); stroke: var(--well-edge) }

.copy path { fill: oklch(var(--copy-tone) var(--hue)); stroke: var(--card); stroke-width: 1.5 }
.copy text { fill: #101828; font-size: 10.5px; font-weight: 600; dominant-baseline: central }
.copy .gib { text-anchor: end; font-weight: 400 }
