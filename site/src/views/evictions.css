.evictions { color: var(--caution); font-size: 0.8125rem; font-weight: 600 }
