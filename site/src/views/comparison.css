section { display: grid; grid-template-columns: minmax(0, 1fr); align-content: start; gap: 0.5rem }

.rows { width: 100%; margin: 0; padding: 0; font-size: 0.82rem }
.rows :global(:is(td, th)) { height: auto; padding: 0.3rem 0.5rem }
.rows :global(td.wrap) { width: 31% }
.topic, .points { display: grid }
small { color: var(--muted-foreground); font-size: 0.74rem; font-weight: 400 }
.points { text-align: end }

.group { display: grid; grid-template-columns: 1fr 2rem; align-items: center; gap: 0 0.4rem }
.said { grid-column: 1 / -1 }
.said span { white-space: nowrap }
.share { min-height: 1lh }
.bar { height: 7px; border-radius: 4px }
.sick .bar i { background: var(--unexplained) }

.explanation b { color: var(--foreground) }

@media (max-width: 40rem) {
  .rows :global(:is(td, th)) { padding: 0; font-size: 0.82rem }
  .rows :global(td.wrap) { width: auto }
}
