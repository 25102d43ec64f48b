section { display: flex; flex-direction: column; min-height: 12rem }
section > p { margin: 0.1rem 0 0.4rem }
.incubation :is(h2, b) { color: var(--incubation) }
.spread :is(h2, b) { color: var(--second-wave) }
.spread { --primary: var(--second-wave); --ring: var(--second-wave) }

select { width: auto; min-height: 1.9rem; padding-block: 0; font-size: 0.82rem }

.editor { display: grid; flex: 1 }
.editor :global(.lane) { height: auto; min-height: 3.4rem }

.scale { display: flex; margin-top: 0.4rem; color: var(--muted-foreground); font-size: 0.72rem }
.scale span { flex: 1 1 0; text-align: center }

.rate { display: grid; grid-template-columns: 1fr 11.5em; align-items: center; text-align: end }
.rate input { width: 100%; min-height: 0; accent-color: var(--second-wave) }

.off {
  flex: 1;
  align-content: center;
  padding: 0.5rem 1.5rem;
  border: 1.5px dashed var(--border);
  border-radius: 8px;
  text-align: center;
}
