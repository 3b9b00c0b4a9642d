#map { width: 100%; min-width: 0; overflow: visible; outline: none; user-select: none; touch-action: none }
.tool-draw { --town-cursor: crosshair; cursor: cell }
.tool-move { --town-cursor: grab }

.loop { fill: var(--loop); fill-opacity: 0.14; stroke: var(--loop); stroke-opacity: 0.3; stroke-width: 20; stroke-linejoin: round; pointer-events: none }
.sketch { fill: none; stroke: var(--waiting); stroke-width: 4; stroke-dasharray: 7 6; pointer-events: none }

@media (width < 600px) { #map { --marker-scale: 1.6 } }
