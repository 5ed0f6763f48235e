p { flex-basis: 100%; color: var(--muted-foreground); font-size: 0.6875rem; line-height: 1.3 }
.eviction { color: var(--caution) }
.refusal { color: var(--bad) }
.welcome { color: var(--good) }

.refusal, .welcome {
  flex: 1 1 auto;
  padding: 2px 1px;
  border-radius: 4px;
  background: color-mix(in srgb, currentColor 10%, transparent);
  text-align: center;
  font-weight: 500;
}

button.welcome { min-height: 28px; border: 1px solid currentColor; font-size: 0.75rem; font-weight: 600 }
button.welcome:hover { background: var(--good); color: var(--card) }
