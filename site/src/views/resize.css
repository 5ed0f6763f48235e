/* It hangs from the top, so the sliders hold still as the list of machines grows. */
.resize { width: min(26rem, 100vw - 20px); max-width: none; max-height: 84dvh; margin-block: 8dvh auto }
form { display: grid; gap: 12px }
h2 { font-size: 1.125rem }
ul { margin: 8px 0 0; padding: 0; list-style: none; font-weight: 600 }

/* On a phone a long list scrolls, and the buttons stay in view. */
footer { position: sticky; bottom: 0; background: var(--card); box-shadow: 0 30px var(--card) }
