.toolbar {
  display: flex;
  flex-wrap: wrap;
  align-items: center;
  gap: 8px 16px;
  padding: 8px 20px;
  background: var(--card);
  border-bottom: 1px solid var(--border);
}

h1 { display: flex; align-items: center; gap: 8px; font-size: 1.0625rem; white-space: nowrap }
h1 :global(svg) { width: 22px; height: 22px; color: var(--primary-text) }
.scenario { width: auto; min-width: 15rem; justify-content: start }
.scenario > :global(svg) { margin-inline-start: auto }
.controls { display: flex; gap: 6px }
.clock { margin-inline-start: auto; gap: 0 }
.pause { min-width: 6.5rem }

@media (max-width: 1120px) {
  .scenario { min-width: 0 }
  .scenario .muted { display: none }
}

@media (max-width: 560px) {
  .toolbar { padding-inline: 12px }
  .controls, .scenario { flex: 1 1 100% }
  .controls > :global(button) { flex: 1 }
}
