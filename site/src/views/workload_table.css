.workloads { display: grid; grid-template-columns: minmax(0, 1fr); gap: 8px; padding: 14px 16px; outline: none }
.name { display: inline-flex; align-items: center; gap: 8px; font-weight: 600 }
.short { color: var(--bad); font-weight: 600 }
.scaling { display: inline-flex }
.apart { margin-inline-start: 6px }
