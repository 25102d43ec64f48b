section { display: flex; flex-direction: column; gap: 0.5rem }

.sentence { align-content: center; min-height: 3.6rem }

/* There's room for three lines, so that a new sentence doesn't move a curve that's being dragged. */
.repeated { min-height: 3.75rem; margin-bottom: 0.4rem; padding-block: 0.3rem; font-size: 0.82rem; line-height: 1rem }

@media (min-width: 64rem) {
  .repeated { display: none }
}

.ranking { flex: 1; margin: 0 -0.55rem; padding: 0; list-style: none }
.ranking li { margin: 0 }

.candidate { display: block; width: 100%; padding: 0.45rem 0.55rem; border-radius: 8px; text-align: start }
.candidate:hover { background: var(--muted) }

.candidate[aria-pressed="true"] {
  background: color-mix(in srgb, var(--exposure) 8%, transparent);
  box-shadow: inset 0 0 0 1.5px var(--exposure);
}

.line { display: flex; align-items: center; justify-content: space-between; gap: 0.5rem }
.name { display: flex; align-items: center; gap: 0.4rem }
.candidate .hint { font-size: 0.76rem; line-height: 1.35 }
.misfit { white-space: nowrap }
.early, .similar { display: block }
.candidate:has(.warning) .similar { color: var(--warning) }

.bar { height: 5px; margin-block: 0.25rem; border-radius: 3px }

@media (forced-colors: active) {
  /* The look would fill this with the highlight, which the bar and the badge don't stand out from. */
  .candidate[aria-pressed="true"] {
    forced-color-adjust: auto;
    padding: calc(0.45rem - 2px) calc(0.55rem - 2px);
    border: 3px solid Highlight;
    color: ButtonText;
  }
}
