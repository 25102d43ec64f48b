.lane {
  --headroom: 14px;
  position: relative;
  height: 4.5rem;
  border-radius: 8px 8px 0 0;
  background: color-mix(in srgb, currentColor 7%, transparent);
  box-shadow: 0 1.5px 0 var(--input);
  outline: none;
  cursor: pointer;
  user-select: none;

  /* A finger can still scroll the page up and down from here. */
  touch-action: pan-y;
}

.exposure { color: var(--exposure) }
.incubation { color: var(--incubation) }
.gap { color: var(--second-wave) }

svg {
  position: absolute;
  bottom: 0;
  width: 100%;
  height: calc(100% - var(--headroom));
  overflow: visible;
  scale: 1 -1;
}

path {
  fill: currentColor;
  fill-opacity: 0.3;
  stroke: currentColor;
  stroke-width: 2.5;
  vector-effect: non-scaling-stroke;
}

.handle { position: absolute; top: var(--headroom); bottom: 0; pointer-events: none }
.handle.whole { border-radius: 4px; cursor: grab; pointer-events: auto }
.dragging, .dragging .handle.whole { cursor: grabbing }
.handle:not(.whole) { outline: none }

/* The knob is drawn smaller than the area that takes a press. */
.handle:not(.whole)::after {
  content: "";
  position: absolute;
  width: 28px;
  height: 28px;
  border-radius: 50%;
  background: radial-gradient(var(--card) 4px, currentColor 4.8px 7px, transparent 7.8px);
  translate: -50% -50%;
  cursor: ew-resize;
  pointer-events: auto;
}

.handle:hover::after { scale: 1.2 }
.handle:focus-visible::after { outline: 2px solid var(--ring); outline-offset: -3px }
.first::after { top: 100%; left: -3px }
.peak::after { top: 0; left: 50% }
.last::after { top: 100%; left: calc(100% + 3px) }

@media (forced-colors: active) {
  .lane { forced-color-adjust: none; box-shadow: 0 1.5px 0 CanvasText }
}
