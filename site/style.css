@import "stet/look";

@palette { color: #b4532a; gray: warm }

:root {
  --font-heading: "Iowan Old Style", "Palatino Linotype", Palatino, Georgia, "Liberation Serif", serif;
  --font-size: 15px;
  --radius: 10px;
  --paper: light-dark(#f6efdf, #110f0c);
  --thatch: #b9ab8d;
  --note: light-dark(#fff6d9, #332a17);
  --note-edge: light-dark(#e6cd88, #6b5524);
  --good: light-dark(#2f7040, #86cf94);
  --bad: light-dark(#b3261e, #ff9a90);
  --hopeful: light-dark(#8f5a00, #f0bd62);
}

html, body { background: var(--paper) }

/* On a wide screen the page is as large as it can be with the whole map in view. */
.page {
  display: grid;
  grid-template: auto auto minmax(0, 1fr) / minmax(0, 1fr);
  gap: 0.7rem;
  max-width: max(80rem, 150dvh + 5rem);
  min-height: 100dvh;
  margin-inline: auto;
  padding: 0.7rem 1rem;
}

main {
  /* The whole map fits the window's height, and is half as wide again. */
  --widest-map: calc(1.5 * (100svh - 1rem));
  display: grid;
  grid-template:
    "tools map aside" auto
    "tools news aside" 1fr / 5.4rem minmax(0, 1fr) 21rem;
  gap: 0.7rem;
}

main > .toolbox { grid-area: tools }
main > .stage { grid-area: map; justify-self: center; width: min(100%, var(--widest-map)) }
main > .news { grid-area: news }
main > aside { grid-area: aside; display: grid; grid-template-columns: minmax(0, 1fr); align-content: start; gap: 0.7rem }

/* With nothing inspected that panel is only a hint, and goes last. */
.inspector:not(:has(h2)) { order: 1 }

/* The panels scroll by themselves, so that the map stays put. */
@media (min-width: 60.01rem) {
  main > aside { contain: size; grid-auto-rows: max-content; overflow-y: auto; scrollbar-width: thin }
}

@media (max-width: 60rem) {
  .page { grid-template-rows: none; align-content: start; gap: 0.5rem; padding: 0.5rem }
  main { grid-template: "map" "tools" "aside" "news" 12rem / minmax(0, 1fr); gap: 0.5rem }
  main > aside { grid-template-columns: repeat(auto-fit, minmax(min(19rem, 100%), 1fr)); gap: 0.5rem }
  .inspector:has(h2) { order: -1 }
}

/* A finger on the map can't scroll, so where that might fill the window, the tools go beside it. */
@media (max-width: 60rem) and (min-aspect-ratio: 6/5) {
  main { grid-template: "tools map" "aside aside" "news news" 12rem / minmax(5.4rem, 1fr) minmax(0, var(--widest-map)) }
}

.panel { --background: var(--card); display: grid; grid-template-columns: minmax(0, 1fr); gap: 0.5rem; padding: 0.75rem 0.9rem; border: 1px solid var(--border); border-radius: var(--radius); background: var(--card) }
.panel > * { margin: 0 }
.panel > header { display: flex; align-items: baseline; justify-content: space-between; gap: 0.5rem }
.panel > header > * { margin: 0 }
.panel h2 { font: 700 1.2rem/1.25 var(--font-heading) }
.panel p { font-size: 0.93rem; line-height: 1.4 }

dialog h2 { font: 700 1.45rem/1.2 var(--font-heading) }

/* A tip may lie over another button, and mustn't take its click. */
.tip { pointer-events: none }

.swatch { display: inline-block; width: 0.7em; height: 0.7em; margin-inline-end: 0.45em; border-radius: 50%; background: var(--tint, var(--thatch)) }
.chosen { color: var(--good); font-weight: 600 }
.behind { color: var(--bad); font-weight: 600 }

/* The panels are narrow, so their tables are tighter than usual. */
.panel :is(th, td) { height: auto; padding: 0.25rem 0.3rem; font-size: 0.87rem }

/* A shop that moves slides across the map, with its price tag. */
@media (prefers-reduced-motion: no-preference) {
  .crossing { transition: translate 0.9s ease-in-out }
}

/* The colors of shops, which their customers' roofs and their catchments share. */
.tint-0 { --tint: #e2572b }
.tint-1 { --tint: #12968c }
.tint-2 { --tint: #dc4796 }
.tint-3 { --tint: #3569d8 }
.tint-4 { --tint: #a9243f }
.tint-5 { --tint: #d79a00 }
.tint-6 { --tint: #a846cc }
.tint-7 { --tint: #5546c8 }
