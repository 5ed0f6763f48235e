figure { display: grid; align-content: start; gap: 6px; margin: 0 }
figcaption { margin: 0; color: var(--foreground); font-size: inherit; font-weight: 500 }
svg { width: 100% }
path { fill: var(--area) }
line { stroke: var(--foreground); stroke-opacity: 0.09 }
text { fill: var(--muted-foreground); font-size: 11px; text-anchor: middle; dominant-baseline: central }
circle { fill: var(--foreground); stroke: var(--card); stroke-width: 2.5 }

.vacant { --area: light-dark(#8fdcb4, #1f7a53) }
.evicting { --area: light-dark(#fbd98e, #8a6420) }
.crowded { --area: light-dark(#dfe4ee, #303a4e) }

ul { display: flex; flex-wrap: wrap; justify-content: center; gap: 4px 14px; margin: 0; padding: 0; font-size: 0.8125rem }
li { display: flex; align-items: center; gap: 5px; margin: 0 }
li::before { content: ""; width: 12px; height: 12px; border-radius: 3px; background: var(--area) }
