.activity { display: grid; align-content: start; gap: 8px; padding: 14px 16px }
ol { max-height: 22rem; margin: 0; padding: 0; overflow-y: auto; list-style: none; font-size: 0.8125rem }
li { display: flex; align-items: baseline; gap: 8px; padding: 3px 0 }
li::before { content: ""; flex: none; width: 7px; height: 7px; border-radius: 50%; background: var(--dot) }
.yours { --dot: var(--primary); font-weight: 600 }
.good { --dot: var(--good) }
.caution { --dot: var(--caution) }
.bad { --dot: var(--bad) }
