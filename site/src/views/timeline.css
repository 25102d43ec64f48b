section { container-type: inline-size; overflow-x: clip }

.score { display: flex; flex-wrap: wrap; gap: 0.4rem; font-size: 0.85rem }
.score span { padding: 0.15rem 0.7rem; border-radius: 1rem; background: var(--secondary) }
.score .left-over { background: var(--destructive-soft); color: var(--destructive) }
.score .close { background: var(--success-soft); color: var(--success) }

.dates { display: flex; padding-top: 0.25rem; font-size: 0.74rem; line-height: 1.15 }
.dates span { display: grid; flex: 1 1 0; justify-content: center; min-width: 0; text-align: center }
.dates small { color: var(--muted-foreground); font-size: 0.62rem }
.weekend { background: var(--secondary) }

/* Each gathering has --room days to itself, and goes on the first row in which they're free. Those
   days begin at its own, so the grid is shifted back to center it there. */
.gatherings {
  --room: 3;
  display: grid;
  grid-auto-columns: calc(100% / 28);
  grid-auto-flow: dense;
  gap: 1px 0;
  padding-block: 0.2rem;
  translate: calc((1 - var(--room)) * 50% / 28);
}

.pin {
  display: grid;
  grid-column: var(--date) / span var(--room);
  place-self: start center;
  justify-items: center;
  gap: 0;
  height: auto;
  min-height: 0;
  padding: 0;
}

.pin :global(svg) {
  box-sizing: content-box;
  margin: 0;
  padding: 0.2rem;
  border: 1px solid var(--input);
  border-radius: 50%;
}

.pin:hover :global(svg) { border-color: var(--exposure); color: var(--exposure) }
.pin.exposed :global(svg) { border-color: var(--exposure); background: var(--exposure); color: var(--card) }
.pin span { padding-inline: 2px; font-size: 0.72rem; line-height: 1.1; text-align: center; white-space: normal }

.exposure-row { position: relative }
.arrow, .invitation { position: absolute; pointer-events: none; user-select: none }

.arrow {
  container: arrow / inline-size;
  top: 1px;
  height: 14px;
  margin-left: 9px;
  border: dashed var(--incubation);
  border-width: 0 1.5px 1.5px 0;
  border-bottom-right-radius: 8px;
  color: var(--incubation);
}

.arrow::after {
  content: "";
  position: absolute;
  top: -7px;
  right: -5.5px;
  border: 5px solid transparent;
  border-bottom: 7px solid;
}

/* The label ends where the arrow does, or runs on past an arrow that's too short for it. */
.arrow span {
  position: absolute;
  top: 100%;
  left: 0.2rem;
  font-size: 0.72rem;
  white-space: nowrap;
  translate: max(0px, 100cqw - 0.2rem - 100%);
}

/* Near the calendar's end there's no room to run on, so it goes on the other side of the peak. */
@container arrow (max-width: 3.5rem) {
  .near-end span { left: -21px; translate: -100% }
}

.invitation {
  inset: 0 53% 0 0.5rem;
  align-content: center;
  color: var(--exposure);
  font: italic clamp(0.85rem, 2.4cqw, 1.1rem) / 1.2 var(--font-heading);
  text-align: end;
}

footer { display: flex; flex-wrap: wrap; align-items: baseline; gap: 0 0.7rem; margin-top: 0.6rem }
footer :is(h2, b) { color: var(--exposure) }
.window { flex: 1 1 auto }

@container (max-width: 48rem) {
  .gatherings { --room: 4 }
}

@container (max-width: 34rem) {
  .score { margin-bottom: 0.4rem }
  .dates span:nth-child(even) { color: transparent }
  .dates small { font-size: 0.55rem }
  .gatherings { --room: 5 }
  .pin span { font-size: 0.62rem }
}

/* Forced colors would fill in what's transparent: the arrowhead's corners and every other date. */
@media (forced-colors: active) {
  .arrow::after, .dates { forced-color-adjust: none; color: CanvasText }
}
