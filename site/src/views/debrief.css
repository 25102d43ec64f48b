.finding { width: 33rem; max-width: calc(100vw - 2rem) }
h2 { font-size: 1.5rem; outline: none }
.choices { display: grid; gap: 0.6rem }

dl { display: grid; grid-auto-flow: column; grid-auto-columns: 1fr; gap: 0.6rem; margin: 0 }
dl div { padding: 0.6rem 0.8rem; border-radius: 8px; background: var(--secondary) }
dt { color: var(--muted-foreground); font-size: 0.8rem; font-weight: 400 }
dd { margin: 0; font-weight: 600 }

.happened { font: 1.12rem / 1.4 var(--font-heading) }
footer { justify-content: end }
