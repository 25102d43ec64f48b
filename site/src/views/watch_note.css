.watch { display: grid; gap: 0.25rem; padding-block: 0.5rem }
.watch > header { column-gap: 0.6rem }
.answer, .figures { font-size: 0.85rem }
.answer { padding: 0.15rem 0.7rem; border-radius: 1rem; background: var(--warning-soft); color: var(--warning) }
.over { background: var(--success-soft); color: var(--success) }
p { line-height: 1.35 }
p b { white-space: nowrap }

@media (min-width: 64rem) {
  .watch { grid-column: 1 / -1; grid-template-columns: auto 1fr; gap: 0 1.2rem }
  .watch > header { grid-row: span 2 }
}
