dl { display: grid; grid-template-columns: 1fr auto; gap: 0.15rem 0; font-size: 0.93rem }
dt, dd { margin: 0; font-size: inherit }
dd { text-align: end; font-variant-numeric: tabular-nums }
.sum { padding-top: 0.2rem; border-top: 1px solid var(--border); font-weight: 600 }
.thought { font-family: var(--font-heading); font-style: italic }
.panel .thought { font-size: 1.05rem }
