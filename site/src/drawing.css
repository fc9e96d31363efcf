figure { margin: 0; padding: 0.75rem; text-align: center }
svg { display: block; width: 100%; height: var(--drawing-height, 14.5rem); overflow: hidden }
.back svg { height: var(--drawing-height, 17rem) }
.body svg, .arm svg { mask-image: linear-gradient(black 92%, transparent) }
.leg svg { mask-image: linear-gradient(transparent, black 7%) }
figcaption { font: italic 0.85rem var(--font-heading); color: var(--muted-foreground) }

.outline { fill: none; stroke: var(--muted-foreground); stroke-width: 1.2; stroke-linejoin: round }
.guide { fill: none; stroke: var(--muted-foreground); stroke-width: 0.8; stroke-dasharray: 3 3 }
text { text-anchor: middle; dominant-baseline: central }
.inset { font: italic 13px var(--font-heading); fill: var(--muted-foreground) }

.tape { --color: var(--ink) }
.tape path { fill: none; stroke-linejoin: round }
.edge { stroke: transparent; stroke-width: 6.5 }
.band { stroke: var(--tape); stroke-width: 3.5 }
.tape circle { fill: var(--paper); stroke: var(--color) }
.tape text { font-size: 11px; font-weight: 600; fill: var(--color) }
.back .tape text { font-size: 16px }
.active .edge { stroke: var(--color) }
.active circle { fill: var(--color) }
.active text { fill: var(--paper) }
.doubted { --color: var(--pencil) }
.doubted .band { stroke: var(--pencil) }
