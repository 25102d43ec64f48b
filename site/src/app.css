main { max-width: 88rem; margin-inline: auto; padding: 0.7rem clamp(0.6rem, 2vw, 1.75rem) 2rem }
main, .desk, .curves, .delays { display: grid; grid-template-columns: minmax(0, 1fr); gap: 0.8rem }

.masthead { display: flex; flex-wrap: wrap; align-items: center; gap: 0.2rem 1rem }
.masthead h1 { flex: 1 1 auto; font-size: clamp(1.4rem, 5vw, 1.85rem) }
.masthead :global([role="tablist"]) { max-width: 100%; margin: 0 }
.solved { color: var(--success) }

.desk { margin: 0; padding: 0 }
.curves { grid-template-rows: auto 1fr }
.delays { grid-template-columns: repeat(auto-fit, minmax(min(18rem, 100%), 1fr)) }
.story { font: 1.12rem / 1.3 var(--font-heading); scroll-margin-block: 0.5rem }

.clinic { display: flex; align-items: center; gap: 0.6rem; font-size: 0.86rem; line-height: 1.35 }
.clinic b { color: var(--incubation) }
.clinic :global(svg) { flex: none; width: 1.6rem; height: 1.6rem; color: var(--incubation) }

@media (min-width: 64rem) {
  .desk { grid-template-columns: minmax(0, 1fr) 22rem; grid-auto-flow: dense }
}
