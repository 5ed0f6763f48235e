.adding { grid-column: 1 / -1; display: grid; align-items: center; min-height: 30px; margin: 0 8px 4px }
p { color: var(--muted-foreground); font-size: 0.75rem; text-align: center }
.size { padding-block: 4px; font-weight: 600; line-height: 1.25 }
.size small { display: block; color: var(--muted-foreground); font-weight: 400 }
.price { margin-inline-start: auto; padding-inline-start: 16px }
