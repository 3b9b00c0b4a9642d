g:focus:not(:focus-visible) { outline: none }
text { text-anchor: middle; dominant-baseline: central; font-weight: 700 }
path { stroke-linecap: round; stroke-linejoin: round }

.road, .price { cursor: pointer }
.verge { fill: none; stroke: var(--paper); stroke-width: 20; opacity: 0 }
.road:hover .verge, .road.selected .verge { opacity: 0.8 }

.line {
  fill: none;
  stroke: var(--track);
  stroke-width: 2.5;
  transition: stroke 0.3s, stroke-width 0.3s;
}

.accepted .line { stroke: var(--ink); stroke-width: 7 }
.rejected .line { stroke-dasharray: 1 7; opacity: 0.8 }
.as-crossing .line { stroke: var(--divide); opacity: 1 }
.as-crossing:not(.accepted) .line { stroke-width: 3.5 }

.as-subject.accepted .line {
  stroke: var(--accept);
  stroke-width: 11;
  animation: build 0.45s ease-out;
}

@keyframes build {
  from { stroke-dasharray: 0 2; stroke-dashoffset: -0.5 }
  to { stroke-dasharray: 1 2; stroke-dashoffset: 0 }
}

.as-subject.rejected .line {
  stroke: var(--loop);
  stroke-width: 6;
  stroke-dasharray: 8 12;
  opacity: 1;
}

.tether { stroke: var(--ink); stroke-width: 1.2 }
.pick { fill: var(--waiting); pointer-events: none }

.price rect { fill: var(--paper); stroke: var(--track); stroke-width: 1.2 }
.price text { fill: var(--ink); font-size: 15px }
.price tspan { font-size: 13px }
.price.accepted rect { fill: var(--ink); stroke: var(--ink) }
.price.accepted text { fill: var(--paper) }
.price.rejected rect { stroke: none; fill-opacity: 0.75 }
.price.rejected text { fill: var(--muted-foreground); font-weight: 400 }
.price.as-crossing rect { stroke: var(--divide); stroke-width: 2; fill-opacity: 1 }
.price.as-crossing:not(.accepted) text { fill: var(--divide); font-weight: 700 }
.price.as-crossing.accepted rect { stroke-width: 7; paint-order: stroke }
.price.as-subject { --emphasis: 1.25 }
.price.as-subject.accepted rect { fill: var(--accept); stroke: var(--paper) }
.price.as-subject.rejected rect { fill: var(--loop); fill-opacity: 1; stroke: var(--paper) }
.price.as-subject.rejected text { fill: var(--paper); font-weight: 700 }

.raised .price.rejected rect { fill-opacity: 1 }

/* A press goes through a copy to the real button, unless another price could be in between. */
.raised:not(.crowded), .raised .verge { pointer-events: none }

.town { cursor: var(--town-cursor, pointer) }
.town:hover, .town.selected { --emphasis: 1.15 }
.town circle { fill: var(--paper); stroke: var(--ink); stroke-width: 3; transition: fill 0.3s }
.town text { fill: var(--ink); font-size: 19px }
.town.inside circle { fill: var(--divide); stroke: var(--paper) }
.town.inside text { fill: var(--paper) }
.town.selected circle { stroke: var(--waiting); stroke-width: 5 }
.town.looping circle { stroke: var(--loop); stroke-width: 4 }

.town > *, .price > * { scale: calc(var(--marker-scale, 1) * var(--emphasis, 1)) }
