.panel.news { grid-template: minmax(0, 1fr) / auto minmax(0, 1fr); gap: 1rem; min-height: 6.5rem; padding-block: 0.5rem }
h2 { padding-top: 0.15rem }

/* The list takes the room that's left under the map, and scrolls within it. */
ol { contain: size; padding: 0; overflow-y: auto; scrollbar-width: thin; mask-image: linear-gradient(to top, transparent, #000 1rem) }
li:last-child { margin-bottom: 0.7rem }

li { display: grid; grid-template-columns: auto 1fr auto; gap: 0.5rem; margin: 0; padding: 0.28rem 0; font-size: 0.88rem; line-height: 1.3; animation: printed 1.5s }
li + li { border-top: 1px solid var(--border) }
li > :global(svg) { width: 1rem; height: 1rem; margin-top: 0.05rem }
small { color: var(--muted-foreground); font-size: 0.75rem; white-space: nowrap }

.topic-sustained { color: var(--good) }
.topic-price_war { color: var(--hopeful) }
.topic-closed, .topic-faltered { color: var(--bad) }

@media (max-width: 60rem) {
  .panel.news { grid-template: auto minmax(0, 1fr) / minmax(0, 1fr); gap: 0.2rem }
}

@keyframes printed { from { background: #f2c14e55 } }
