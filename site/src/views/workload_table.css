.workloads { display: grid; grid-template-columns: minmax(0, 1fr); gap: 8px; padding: 14px 16px; outline: none }
.name { display: inline-flex; align-items: center; gap: 8px; font-weight: 600 }
.short { color: var(--bad); font-weight: 600 }
.scaling { display: inline-flex }

/* The table cuts off what's too wide for a cell, so the mark goes below the letters if it has to. */
.marked { white-space: normal }
.letters:not(:empty) { margin-inline-end: 6px }

/* The table indents a column that follows numbers, which would leave no room for the mark. Below
   this width its rows are cards. */
@media (width > 48rem) {
  .workloads :global(:is(td[data-label="Zones"], th[aria-label="Zones"])) { padding-inline-start: 12px }
}
