.building { stroke: #55402e; stroke-width: 1.2; stroke-linejoin: round }
.shadow { fill: #2c401a; opacity: 0.2; stroke: none }
.wall { fill: #fffaf0 }
.front { fill: #ecd0ac }
.chimney, .cornice { fill: #a9785a }
.door { fill: #7b5635 }
.window { fill: #ffe49a }

/* With no tint, a roof is plain thatch. */
.roof, .awning { fill: var(--tint, var(--thatch)); transition: fill 0.5s }
.stripes { fill: #fffaf0 }
.sign { fill: #fffaf0 }
.emblem { color: #3d2d20 }
.emblem :global(svg) { width: 24px; height: 24px }

.vacant .front { fill: #e9e3d6 }
.vacant .cornice { fill: #a39c8f }
.let .shadow { display: none }
.shutter { fill: #c4beb1 }
.slats { stroke: #9a9385 }
.to-let { fill: #a33a22; stroke: none; font: 800 9px var(--font-sans); text-anchor: middle }
