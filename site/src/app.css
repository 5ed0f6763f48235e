.page { min-height: 100dvh }

main {
  display: grid;
  grid-template-columns: minmax(0, 1fr) 21rem;
  grid-template-areas: "top top" "stage details" "inventory history";
  gap: 12px;
  max-width: 108rem;
  margin-inline: auto;
  padding: 12px 16px 32px;
}

.top { grid-area: top }
.details { grid-area: details }
.panels { display: grid; gap: 12px }

@media (min-width: 901px) and (max-width: 1220px) {
  .panels { position: sticky; top: 12px; z-index: 3 }
}

.stage { grid-area: stage }
.inventory { grid-area: inventory }
.history { grid-area: history }

@media (max-width: 900px) {
  main { grid-template-columns: minmax(0, 1fr); grid-template-areas: "top" "details" "stage" "history" "inventory"; padding-inline: 10px }
}
