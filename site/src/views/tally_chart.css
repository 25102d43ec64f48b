.chart {
  position: relative;
  height: clamp(11rem, 100dvh - 39rem, min(22rem, 55vw));
  border-bottom: 1.5px solid var(--input);
  scroll-margin-block: 0.5rem;
}

/* The chart makes room for the note above it, so that the curves stay on the first screen. */
@media (min-width: 64rem) {
  .chart { height: clamp(11rem, 100dvh - 43rem, 22rem) }
}

.days { display: flex; height: 100%; margin: 0; padding: 0; list-style: none }

.days li {
  display: flex;
  flex: 1 1 0;
  flex-direction: column;
  justify-content: end;
  min-width: 0;
  margin: 0;
  border-radius: 4px 4px 0 0;
}

.days li:is(:hover, :focus-visible) { background-color: var(--secondary) }

.days b {
  z-index: 1;
  align-self: center;
  font-size: clamp(0.6rem, 1.4vw, 0.78rem);
  paint-order: stroke;
  -webkit-text-stroke: 3px var(--card);
}

.days .zero { color: var(--muted-foreground); font-weight: 400 }

/* On a phone, two digits would fill a day and run into the next, so they're narrowed. They're first
   given a known width, since some fonts' digits are much wider than others'. */
@container (max-width: 30rem) {
  .two-digits { font-size-adjust: ch-width 0.55; scale: 0.75 1 }
}

.days i {
  flex: none;
  margin-inline: 6%;
  border: 1px solid transparent;
  border-radius: 3.5px;
  background-clip: padding-box;
}

.explained { background-color: var(--explained) }
.unexplained { background-color: var(--unexplained) }
.missing { background-image: var(--hatching) }
.first-wave { color: var(--first-wave) }
.second-wave { color: var(--second-wave) }
.both-waves { color: var(--foreground) }

/* The paths count up from the ground, so the drawing is turned over. */
svg { position: absolute; inset: 0; width: 100%; height: 100%; scale: 1 -1; pointer-events: none }

path {
  fill: currentColor;
  fill-opacity: 0.14;
  stroke: currentColor;
  stroke-width: 2.5;
  vector-effect: non-scaling-stroke;
}

path.both-waves { fill: none; stroke-width: 1.25; stroke-dasharray: 3 3 }

.legend {
  display: flex;
  flex-wrap: wrap;
  gap: 0.1rem 0.8rem;
  margin: 0;
  padding: 0;
  color: var(--muted-foreground);
  font-size: 0.78rem;
}

.legend li { display: flex; align-items: center; gap: 0.3rem; margin: 0 }
.legend i { width: 0.9rem; height: 0.7rem; border-radius: 2px }
.legend .line { height: 0; border-top: 2.5px solid; border-radius: 0 }
.legend .both-waves { border-top: 1.5px dashed }

/* The marks keep their colors, and differ in more than color: hollow or solid, whole or dotted. */
@media (forced-colors: active) {
  .days, .legend i, svg { forced-color-adjust: none }
  .days { color: CanvasText }
  .days .missing b { padding-inline: 2px; background: Canvas }
  .days li:is(:hover, :focus-visible) { outline: 2px solid Highlight; background-color: transparent }
  .explained { background-color: Canvas; box-shadow: inset 0 0 0 1px CanvasText }
  path.second-wave { stroke-width: 4; stroke-dasharray: 0 6; stroke-linecap: round }
  .legend .line { width: 1.3rem }
  .legend .second-wave { border-top: 4px dotted }
}
