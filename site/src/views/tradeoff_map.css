.map {
  display: grid;
  grid-template: 1.4rem repeat(14, 1.35rem) 1.2rem / 1.3rem repeat(28, minmax(0, 1fr));
  margin-top: 0.8rem;
}

.map i {
  margin: 1px;
  border-radius: 3px;
  background: color-mix(in srgb, var(--first-wave) var(--strength), var(--secondary));
  cursor: pointer;
}

.map i:hover { outline: 1.5px solid var(--foreground) }
.map .current { z-index: 2; outline: 2.5px solid var(--foreground) }

.map small { place-self: center; color: var(--muted-foreground); font-size: 0.68rem }
.length { grid-column: 1 }
.date { grid-row: 16 }

.gathering, .clinic-row { z-index: 1; border-radius: 4px; pointer-events: none }
.gathering { display: flex; grid-row: 1 / 16; justify-content: center; color: var(--exposure) }
.gathering { background: linear-gradient(currentColor 0 0) bottom / 1px calc(100% - 1.3rem) no-repeat }

.clinic-row {
  grid-column: 2 / -1;
  padding-inline: 0.4rem;
  border: 1.5px solid;
  color: var(--incubation);
  font-size: 0.68rem;
  font-weight: 600;
  align-content: center;
  text-align: end;
}

.axis-names { display: flex; justify-content: space-between; gap: 1rem; font-size: 0.74rem }

.empty-row { margin-top: 0.5rem; font-size: 0.82rem }
.empty-row b { color: var(--incubation) }

@media (max-width: 40rem) {
  .minor { visibility: hidden }
}

@media (forced-colors: active) {
  .map i, .gathering { forced-color-adjust: none }
}
