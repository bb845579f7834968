.trades { display: grid; grid-template-columns: repeat(7, minmax(9rem, 1fr)) minmax(10.4rem, 1fr); gap: 0.4rem; overflow-x: auto; scrollbar-width: thin }

.trade {
  --mood: var(--muted-foreground);
  display: grid;
  grid-template-columns: auto minmax(0, 1fr);
  align-items: center;
  gap: 0 0.4rem;
  padding: 0.45rem 0.45rem 0.5rem;
  border: 1px solid var(--border);
  border-radius: var(--radius);
  background: var(--card);
  line-height: 1.25;
  text-align: start;
  white-space: nowrap;
  outline-offset: -2px;
}
.trade:hover { border-color: var(--primary) }
.trade[aria-pressed="true"] { border-color: var(--primary); box-shadow: inset 0 0 0 1.5px var(--primary) }

.sustained, .proving { --mood: var(--good) }
.struggling { --mood: var(--bad) }
.keen { --mood: var(--hopeful) }

b { font-size: 0.87rem; font-weight: 600 }
small { display: flex; align-items: center; gap: 0.15rem; color: var(--mood); font-size: 0.78rem }
.bidding small { font-size: 0.72rem; letter-spacing: -0.02em }
small > :global(svg) { width: 0.8rem; height: 0.8rem }

.medal {
  display: grid;
  grid-row: span 2;
  place-items: center;
  width: 2rem;
  height: 2rem;
  border-radius: 50%;
  background: color-mix(in srgb, var(--mood) 14%, transparent);
  color: var(--mood);
  transition: background 0.4s, color 0.4s;
}
.medal > :global(svg) { width: 1.15rem; height: 1.15rem }
.sustained .medal { background: #f2c14e; color: #4a3410 }

.bar { grid-column: span 2; height: 4px; margin-top: 0.4rem; border-radius: 2px; background: var(--border) }
.bar > span { display: block; height: 100%; border-radius: inherit; background: var(--mood); transition: width 0.4s }
.absent .bar > span { opacity: 0.55 }

@media (44rem <= width < 79rem) {
  .trades { grid-template-columns: repeat(4, 1fr) }
}
