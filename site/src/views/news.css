.news { grid-template-rows: auto minmax(0, 1fr); align-content: start; min-height: 8rem }
ol { max-height: 22rem; padding: 0; overflow-y: auto; scrollbar-width: thin }
ol:empty { display: none }

li { display: grid; grid-template-columns: auto 1fr auto; gap: 0.5rem; margin: 0; padding: 0.35rem 0; border-top: 1px solid var(--border); font-size: 0.85rem; line-height: 1.3; animation: printed 1.5s }
li > :global(svg) { width: 1rem; height: 1rem; margin-top: 0.05rem }
small { color: var(--muted-foreground); font-size: 0.75rem; white-space: nowrap }

.topic-sustained { color: var(--good) }
.topic-price_war { color: var(--hopeful) }
.topic-closed, .topic-faltered { color: var(--bad) }

@keyframes printed { from { background: #f2c14e55 } }
