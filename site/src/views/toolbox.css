.toolbox { display: flex; flex-direction: column; gap: 0.4rem }

.tool {
  --tint: #d9603b;
  display: flex;
  flex-direction: column;
  gap: 0;
  height: auto;
  min-width: 0;
  padding: 0.4rem 0.2rem;
  font-size: 0.87rem;
  line-height: 1.25;
  background: var(--card);
}
.tool[aria-pressed="true"] { border-color: var(--primary); box-shadow: inset 0 0 0 1.5px var(--primary); background: color-mix(in srgb, var(--primary) 10%, var(--card)) }
.tool small { color: var(--muted-foreground); font-size: 0.76rem; font-weight: 400 }

.picture { display: grid; place-items: center; width: 2.5rem; height: 2.5rem }
.picture > :global(svg) { width: 1.6rem; height: 1.6rem }
.picture path { fill: none; stroke-linecap: round; stroke-linejoin: round }
.verge { stroke: #a98f5a; stroke-width: 15 }
.paving { stroke: #f5e8c6; stroke-width: 12 }

.history { display: flex; justify-content: center; gap: 0.2rem }

@media (max-width: 60rem) {
  .toolbox { flex-direction: row; gap: 0.3rem }
  .tool { flex: 1; justify-content: start; font-size: 0.8rem }
  .history { flex-direction: column }
}

/* Beside the map, they're in two columns if there's room. */
@media (max-width: 60rem) and (min-aspect-ratio: 6/5) {
  .toolbox { display: grid; grid-template-columns: repeat(auto-fit, minmax(max(4.6rem, 40%), 1fr)); align-content: start }
  .history { flex-direction: row; align-items: center }
}
