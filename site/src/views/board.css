.board { display: grid; grid-template-columns: repeat(3, minmax(0, 1fr)); gap: 12px }

.zone { display: grid; grid-template-columns: repeat(2, minmax(0, 1fr)); align-content: start; gap: 4px 0; padding: 6px 5px; outline: none }
.zone > header { grid-column: 1 / -1; margin: 0 8px; padding: 2px 0 6px; border-bottom: 1px solid var(--border) }
header { display: flex; align-items: center; gap: 6px }
header button { gap: 4px; margin-inline-start: auto; min-height: 24px; padding: 0 7px; box-shadow: none; color: var(--muted-foreground); font-size: 0.75rem }

.preview .zone { border: 1px dashed var(--primary); background-color: color-mix(in srgb, var(--primary) 4%, var(--card)) }
.zone.down { border-color: var(--bad); --stripe: var(--bad) }
.zone.down .free { visibility: hidden }
.machine.draining { --stripe: var(--caution) }

/* This hangs over the top of the picture, where a closed machine has nothing drawn. */
.drain-state { position: absolute; top: 100%; color: var(--caution); font-size: 0.75rem; font-weight: 600 }

.zone.down, .machine.draining {
  background-image: repeating-linear-gradient(135deg, color-mix(in srgb, var(--stripe) 8%, transparent) 0 8px, transparent 8px 16px);
}

.machine { display: flex; flex-direction: column; padding: 6px 8px 4px; border-radius: 8px; outline: none }
.machine.quoted { background: color-mix(in srgb, var(--good) 14%, transparent) }
.machine.quoted header { justify-content: space-between; min-height: 24px }
.machine.target { box-shadow: 0 0 0 2px var(--primary) }
.machine header { position: relative; gap: 3px }
.machine .retire { margin-inline-start: 0; padding-inline: 5px }
.kept { margin-top: 4px; color: var(--muted-foreground); font-size: 0.6875rem; line-height: 1.3 }
.machine h3 { font-size: 0.875rem }

.free { display: flex; justify-content: space-between; margin-top: 5px; color: var(--muted-foreground) }
.free p { font-size: 0.75rem; line-height: 1.15 }
.free p:last-child { text-align: end }
.free b { color: var(--foreground); font-size: 0.875rem }
.free small { display: block; font-size: 0.6875rem }

/* The height is held, so that the board doesn't jump as the verdicts change. */
.verdict { display: flex; flex-wrap: wrap; align-content: start; gap: 2px; min-height: 39px; margin-top: 5px }

@media (min-width: 1221px) and (max-width: 1400px) {
  .machine { padding-inline: 6px }
  .verdict { min-height: 58px }
}

@media (max-width: 1220px) {
  .board { grid-template-columns: minmax(0, 1fr) }
}

@media (min-width: 620px) and (max-width: 1220px) {
  .zone { grid-template-columns: repeat(4, minmax(0, 1fr)) }
}
