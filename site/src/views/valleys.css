.valleys { width: 40rem; max-width: calc(100vw - 1.5rem) }
.choices { display: grid; grid-template-columns: 1fr 1fr; gap: 0.6rem }

.choice { display: grid; align-content: start; gap: 0.2rem; padding: 0.45rem; border: 1px solid var(--border); border-radius: var(--radius); font-size: 0.87rem; line-height: 1.3; text-align: start; white-space: normal }
.choice:hover { border-color: var(--primary) }
.choice[aria-pressed="true"] { border-color: var(--primary); box-shadow: inset 0 0 0 1.5px var(--primary) }
.choice > :global(svg) { width: 100%; height: auto }
.choice b { display: flex; flex-wrap: wrap; align-items: baseline; justify-content: space-between; gap: 0 0.5rem; font-size: 1rem }
.choice small { color: var(--primary-text); font-size: 0.8rem }
footer { justify-content: space-between }
