.deploy { width: min(48rem, 100vw - 20px); max-width: none }
form { display: grid; grid-template-columns: repeat(auto-fit, minmax(min(17rem, 100%), 1fr)); gap: 16px 28px }
h2 { font-size: 1.125rem }
h2, footer { grid-column: 1 / -1 }
footer { display: flex; flex-wrap: wrap; align-items: center; justify-content: end }
.fields { display: grid; align-content: start; gap: 12px }
.forecast { flex: 1 1 16rem; font-weight: 600 }

/* On a phone the form scrolls, and its forecast and buttons stay in view. */
footer { position: sticky; bottom: 0; background: var(--card); box-shadow: 0 30px var(--card) }
