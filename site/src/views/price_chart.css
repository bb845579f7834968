.chart { display: block; width: 100%; max-width: 24rem }
text { fill: var(--muted-foreground); font-size: 10.5px }
.middle { text-anchor: middle }
.end { text-anchor: end }
.axis { stroke: var(--border) }
.pedlar { stroke: var(--thatch); stroke-width: 1.5; stroke-dasharray: 4 3 }
.trace { fill: none; stroke: var(--tint); stroke-width: 2; stroke-linecap: round; stroke-linejoin: round }
.trace circle { fill: var(--tint); stroke: none }
