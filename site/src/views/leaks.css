.leak { display: flex; align-items: center; gap: 8px; padding: 8px 10px 8px 16px; border-color: var(--bad); color: var(--bad) }
.leak p { flex: 1; color: var(--foreground); font-variant-numeric: tabular-nums }
