@import "stet/look";

@palette { color: #b4532a; gray: warm }

:root {
  --font-heading: "Iowan Old Style", "Palatino Linotype", Palatino, Georgia, "Liberation Serif", serif;
  --font-size: 15px;
  --radius: 10px;
  --paper: light-dark(#f6efdf, #1f1b17);
  --good: light-dark(#2f7040, #86cf94);
  --bad: light-dark(#b3261e, #ff9a90);
  --hopeful: light-dark(#8f5a00, #f0bd62);
}

body { background: var(--paper) }

.page { display: grid; grid-template-columns: minmax(0, 1fr); gap: 0.7rem; max-width: 100rem; margin-inline: auto; padding: 0.7rem 1rem 1rem }

main { display: grid; grid-template-columns: 5.4rem minmax(0, 1fr); gap: 0.7rem; align-items: start }

/* The colors of shops, which their customers' roofs and their catchments share. */
.tint-0 { --tint: #e2572b }
.tint-1 { --tint: #12968c }
.tint-2 { --tint: #dc4796 }
.tint-3 { --tint: #3569d8 }
.tint-4 { --tint: #a9243f }
.tint-5 { --tint: #d79a00 }
.tint-6 { --tint: #8a4fd0 }
.tint-7 { --tint: #4a5a8c }
