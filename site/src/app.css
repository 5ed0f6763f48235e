.page { min-height: 100dvh }

main {
  display: grid;
  grid-template:
    "top top"
    "stage details"
    "inventory details" 1fr
    / minmax(0, 1fr) 21rem;
  align-items: start;
  gap: 12px;
  max-width: 108rem;
  margin-inline: auto;
  padding: 12px 16px 32px;
}

.top { grid-area: top }
.stage { grid-area: stage }
.inventory { grid-area: inventory }
.details { grid-area: details }
.details, .current, .reference { display: grid; gap: 12px }

/* The zones are stacked here, so the inspector stays in view as they scroll by. */
@media (max-width: 1220px) {
  .details { position: sticky; top: 12px; max-height: calc(100dvh - 24px); overflow-y: auto }
}

/* Beside the inspector, the table's marks would be out of view. */
@media (max-width: 1000px) {
  main { grid-template-areas: "top top" "stage details" "inventory inventory" }
}

@media (max-width: 900px) {
  main { display: flex; flex-direction: column; align-items: stretch; padding-inline: 10px }
  .details { display: contents }
  .reference, .inventory { order: 1 }

  /* These change height when a copy is picked, and the board below should hold still. */
  .top, .current { overflow-anchor: none }
}
