#map {
  grid-area: map;
  width: 100%;
  height: 100%;
  overflow: visible;
  outline: none;
  user-select: none;
  touch-action: manipulation;
}

.tool-draw { --town-cursor: crosshair; cursor: cell }
.tool-move { --town-cursor: grab }

.loop {
  fill: light-dark(#ffe3e0, #632c30);
  fill-opacity: 0.8;
  stroke: var(--loop);
  stroke-opacity: 0.4;
  stroke-width: 20;
  stroke-linejoin: round;
  pointer-events: none;
}

.sketch {
  fill: none;
  stroke: var(--waiting);
  stroke-width: 4;
  stroke-dasharray: 7 6;
  pointer-events: none;
}
