.masthead { display: flex; flex-wrap: wrap; align-items: center; gap: 0.5rem }
hgroup { display: flex; flex: 1; flex-wrap: wrap; align-items: baseline; gap: 0 1rem; margin: 0 }
h1 { margin: 0; font-size: 1.6rem; white-space: nowrap }
p { margin: 0 }
.standing { color: var(--muted-foreground); white-space: nowrap }
.standing b { color: var(--primary-text) }
.day { margin-inline-end: 0.5rem; font: 600 1.1rem var(--font-heading); font-variant-numeric: lining-nums tabular-nums; white-space: nowrap }

@media (max-width: 60rem) {
  hgroup { flex-basis: 100% }
  h1 { font-size: 1.35rem }
  .day { flex: 1 }
}

/* The rank has its own line wherever a longer one might need it, so that the map below stays put. */
@media (max-width: 32rem) {
  .standing { flex-basis: 100% }
}
