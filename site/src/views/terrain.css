.terrain { pointer-events: none; stroke-linejoin: round; stroke-linecap: round }
.shallows { fill: none; stroke: light-dark(#c9e5ec, #15303f); stroke-width: 62 }
.surf { fill: none; stroke: light-dark(#dcf0f2, #1b3b4b); stroke-width: 30 }
.beach { fill: var(--land); stroke: light-dark(#fffaea, #5a5d55); stroke-width: 9 }

.territory {
  color: var(--land);
  fill: currentColor;
  stroke: color-mix(in srgb, currentColor, var(--track) 22%);
  transition: color 0.6s;
}

.territory.grouped {
  stroke: currentColor;
  color: light-dark(oklch(0.89 0.075 var(--hue)), oklch(0.4 0.06 var(--hue)));
}

.territory.grouped.outside {
  color: light-dark(oklch(0.92 0.045 var(--hue)), oklch(0.35 0.04 var(--hue)));
}

pattern rect { fill: var(--divide); opacity: 0.17 }
.border-glow { fill: none; stroke: var(--divide); stroke-width: 15; opacity: 0.2 }
.border { fill: none; stroke: var(--divide); stroke-width: 3.5; stroke-dasharray: 9 8 }
