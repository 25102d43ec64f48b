section, #interview { display: grid; grid-template-columns: minmax(0, 1fr); align-content: start; gap: 0.5rem }
#interview { scroll-margin-block: 0.5rem }
header { display: flex; align-items: center; justify-content: space-between; min-height: 2rem }
.left { font-size: 0.85rem }
h3 { margin-bottom: 0.25rem; font-size: 0.92rem }
h3 span { font-weight: 400 }

.answers { display: block; margin: 0; font-size: 0.82rem }
.answers div { display: flex; justify-content: space-between; gap: 0.5rem; padding-block: 0.15rem; border-top: 1px solid var(--border) }
.answers :is(dt, dd) { margin: 0; font-weight: 400 }
.answers dd { white-space: nowrap }
.answers .yes { font-weight: 700 }

.advice b { color: var(--foreground) }

@media (min-width: 64rem) {
  section { grid-column: 2 }
}
