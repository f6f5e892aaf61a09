@import "stet/look";

@palette { color: #f5932c; gray: warm }

:root {
  --font-heading: "Iowan Old Style", Palatino, Georgia, "Liberation Serif", serif;
  --radius: 10px;
  --cream: #f8ecd4;
  color-scheme: dark;
}

html, body { height: 100%; overflow: hidden; background: #24150d; }

/* The canvas lies under everything. It draws the pot and the side plate in their empty boxes. */
canvas { position: fixed; inset: 0; width: 100%; height: 100%; touch-action: none; }

main {
  position: fixed;
  inset: 0;
  display: grid;
  grid-template: "header pot" auto "plate pot" minmax(0, 1fr) "footer pot" auto / clamp(17rem, 25vw, 24rem) minmax(0, 1fr);
  color: var(--cream);
  user-select: none;
}

main > header { grid-area: header; position: relative; padding: 1.25rem 0.5rem 0 1.75rem; }
#plate { grid-area: plate; margin: 0.75rem 0.5rem 0.75rem 1.75rem; pointer-events: none; }
#pot { grid-area: pot; pointer-events: none; }

main > footer { grid-area: footer; position: relative; padding: 0 0.5rem 1.25rem 1.75rem; }

h1 { font: 600 0.8rem var(--font-sans); letter-spacing: 0.14em; text-transform: uppercase; color: #f5b062; }
h2 { font-size: clamp(1.4rem, 2.3vw, 2.2rem); line-height: 1.15; margin-top: 0.3rem; }
header p, .readout { color: #dcc6a4; }

/* The footer's height is fixed, so that the pot and the plate stay put as its contents change. */
main > footer { display: flex; flex-direction: column; justify-content: end; gap: 0.6rem; height: 13rem; }
main > footer > p { font: 1.08rem/1.3 var(--font-heading); }
.readout { display: grid; grid-template-columns: 3.6rem 1fr 3.9rem; align-items: center; gap: 0.4rem; font-size: 0.85rem; }
.readout > :last-child { text-align: right; font-variant-numeric: tabular-nums; }
.gauge, .pips { height: 0.6rem; }
.gauge { border-radius: 1rem; background: #0007; }
.gauge div { height: 100%; min-width: 0.6rem; border-radius: inherit; background: #f5932c; transition: width 0.15s; }
.pips { display: flex; gap: 3px; }
.pips span { flex: 1; border-radius: 1rem; background: #0007; transition: background 0.4s; }
.pips .found { background: #8fd43c; }
.buttons { display: flex; gap: 0.5rem; }
.buttons button { flex: 1; min-height: 2.6rem; }
