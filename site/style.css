@import "stet/look";

@palette { color: #f5932c; gray: warm }

:root {
  --font-heading: "Iowan Old Style", Palatino, Georgia, "Liberation Serif", serif;
  --radius: 10px;
  --cream: #f8ecd4;
  color-scheme: dark;
}

html, body { height: 100%; overflow: hidden; background: #24150d; }

/* The canvas lies under everything. It draws the pot and the side plate in their empty boxes. */
canvas { position: fixed; inset: 0; width: 100%; height: 100%; touch-action: none; }

main {
  position: fixed;
  inset: 0;
  display: grid;
  grid-template: "header pot" auto "plate pot" minmax(0, 1fr) "footer pot" auto / clamp(17rem, 25vw, 24rem) minmax(0, 1fr);
  color: var(--cream);
  user-select: none;
}

main > header { grid-area: header; position: relative; padding: 1.25rem 0.5rem 0 1.75rem; }
#plate { grid-area: plate; margin: 0.75rem 0.5rem 0.75rem 1.75rem; pointer-events: none; }
#pot { grid-area: pot; pointer-events: none; }
