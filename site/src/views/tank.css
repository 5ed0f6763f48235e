.tank { position: relative; display: block; width: 100%; overflow: visible; user-select: none }
path { transition: d 0.4s ease }
text { font-size: 10.5px; font-weight: 600; dominant-baseline: central }
.gib { text-anchor: end }
.walls { fill: var(--well); stroke: var(--wall); stroke-width: 4; stroke-linejoin: round; paint-order: stroke }

.copy { cursor: grab; outline: none }
.copy path { fill: oklch(var(--copy-tone) var(--hue)); stroke: var(--card); stroke-width: 1.5 }
.copy text { fill: #101828 }
.copy .gib { font-weight: 400 }
.copy:hover path, .copy.sibling path { fill: oklch(0.72 0.16 var(--hue)) }
.copy[aria-pressed="true"] path { fill: oklch(0.5 0.15 var(--hue)) }
.copy[aria-pressed="true"] text { fill: white }
.tank .copy path.leaked { fill: #ff6b84; stroke: none }
.copy:focus-visible path { stroke: var(--foreground); stroke-width: 3 }

.overflow { fill: url(#hatching) }
.shared { position: absolute; width: 0; height: 0 }
.shared rect { fill: var(--bad); fill-opacity: 0.3 }

/* A ghost that's too tall for the picture fades out at the top. */
.overflow, .ghost-band path { mask: linear-gradient(transparent 1px, black 18px) view-box no-clip }

.ghost-band { color: var(--bad); pointer-events: none }
.ghost-band.fits { color: var(--good) }
.ghost-band text { fill: currentColor }
.ghost-band .visitor { font-style: italic; font-weight: 400 }
.ghost-band path { fill: currentColor; fill-opacity: 0.045; stroke: currentColor; stroke-opacity: 0.7; stroke-dasharray: 3 3 }
.ghost-band.fits path { fill-opacity: 0.12 }

.move-tag { pointer-events: none }
.move-tag rect { fill: var(--foreground); stroke: var(--card) }
.move-tag text { fill: var(--card); text-anchor: middle }

.flying { animation: fly 0.6s cubic-bezier(0.5, 0, 0.2, 1); pointer-events: none }
.tank:has(.flying) { z-index: 2 }

@keyframes fly {
  from { translate: var(--from-x) var(--from-y) }
  50% { filter: drop-shadow(0 6px 6px rgb(0 0 0 / 0.35)) }
}

/* The pictures are at their smallest here. */
@media (min-width: 1221px) and (max-width: 1400px) {
  text { font-size: 12px }
}

@media (prefers-reduced-motion) {
  path { transition: none }
}
