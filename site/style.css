@import "stet/look";

@palette { color: #b4532a; gray: warm }

:root {
  --font-heading: "Iowan Old Style", "Palatino Linotype", Palatino, Georgia, "Liberation Serif", serif;
  --font-size: 15px;
  --radius: 10px;
  --paper: light-dark(#f6efdf, #1f1b17);
}

body { background: var(--paper) }

.page { display: grid; gap: 0.7rem; max-width: 100rem; margin-inline: auto; padding: 0.7rem 1rem 1rem }

main { display: grid; grid-template-columns: 5.4rem minmax(0, 1fr); gap: 0.7rem; align-items: start }
