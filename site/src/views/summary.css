.summary { display: flex; flex-wrap: wrap; align-items: center; gap: 8px 24px; padding: 0 4px }
.summary > :first-child { flex: 1 1 22rem; min-width: 0 }
.headline { font-size: 1.375rem; letter-spacing: -0.02em; line-height: 1.25 }
.latest { color: var(--muted-foreground) }

.bill { color: var(--muted-foreground); font-size: 0.8125rem; white-space: nowrap }
.bill b { color: var(--foreground); font-size: 1.0625rem }
.bill small { font-size: inherit }

@media (min-width: 901px) {
  .bill small { display: block }
}

.meters { flex: 0 1 clamp(23rem, 30vw, 29rem); display: grid; grid-template-columns: 1fr 8.5rem; align-items: center; gap: 2px 12px }
.meters p { color: var(--muted-foreground); font-size: 0.8125rem; text-align: end; white-space: nowrap }
.meters b { color: var(--foreground) }

.meter { display: flex; gap: 2px; height: 12px }
.meter span { border-radius: 2px; transition: flex-grow 0.4s }
.reserved { background: var(--well-edge) }
.gap { background: var(--primary) }
