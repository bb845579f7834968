.catchment { opacity: 0.8 }
.catchment path { stroke-linecap: round; stroke-linejoin: round }
.rim { fill: var(--tint); stroke: var(--tint); stroke-width: 48 }
.wash { --wash: color-mix(in srgb, var(--tint) 38%, #fff); fill: var(--wash); stroke: var(--wash); stroke-width: 43 }
.catchment.imagined { opacity: 0.5 }
.imagined .wash { --wash: #fff }

.walk { fill: none; stroke: var(--tint); stroke-width: 4; stroke-linecap: round; stroke-linejoin: round; stroke-dasharray: 1 7 }

.shopper { fill: none; stroke-width: 5.5; stroke-linecap: round; stroke-dasharray: 0.01 200; animation: errand linear infinite alternate }
.still .shopper { animation-play-state: paused }
.coat { stroke: var(--tint); stroke-width: 10 }
.hair { stroke: #3d2d20; stroke-width: 7.5 }
.face-0 { stroke: #f6d3b0 }
.face-1 { stroke: #d9a574 }
.face-2 { stroke: #a87348 }

@keyframes errand { to { stroke-dashoffset: -99 } }

@media (prefers-reduced-motion: reduce) {
  .shopper { animation-play-state: paused }
}

text { fill: #fff; font: 700 14px var(--font-sans); text-anchor: middle }
.price-tag > rect { fill: color-mix(in srgb, var(--tint) 75%, #000); stroke: #fff; stroke-width: 1.5 }
.price-tag.imagined > rect { fill: #fff; stroke: var(--tint); stroke-dasharray: 4 3 }
.imagined .price { fill: #3d2d20 }
.pointer { fill: var(--tint) }
.emblem { color: #3d2d20 }
.emblem :global(svg) { width: 24px; height: 24px }
.coin { fill: #f7cf5a; stroke: #b98a1c; stroke-width: 1.5 }
.short circle { fill: #c4231a; stroke: #fff; stroke-width: 1.5 }
.short text { font-size: 11px }
