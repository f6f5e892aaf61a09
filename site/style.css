@import "stet/look";

@palette { color: #f5932c; gray: warm }

:root {
  --font-heading: "Iowan Old Style", Palatino, Georgia, "Liberation Serif", serif;
  --radius: 10px;
  --cream: #f8ecd4;
  color-scheme: dark;
}

html, body { height: 100%; overflow: hidden; background: #24150d; }

/* The canvas lies under everything. It draws the pot and the side plate in their empty boxes. */
canvas { position: fixed; inset: 0; width: 100%; height: 100%; touch-action: none; }

main {
  position: fixed;
  inset: 0;
  display: grid;
  grid-template: "header pot" auto "plate pot" minmax(0, 1fr) "footer pot" auto / clamp(17rem, 25vw, 24rem) minmax(0, 1fr);
  color: var(--cream);
  user-select: none;
}

main > header { grid-area: header; position: relative; padding: 1.25rem 0.5rem 0 1.75rem; }
#plate { grid-area: plate; margin: 0.75rem 0.5rem 0.75rem 1.75rem; pointer-events: none; }
#pot { grid-area: pot; pointer-events: none; }

h1 {
  font: 600 0.8rem var(--font-sans);
  letter-spacing: 0.14em;
  text-transform: uppercase;
  color: #f5b062;
}
h2 { font: 600 clamp(1.45rem, 2.5vw, 2.4rem) / 1.15 var(--font-heading); margin: 0.3rem 0 0.15rem; }
header p, .readout { color: #dcc6a4; }

/* The footer's height is fixed, so that the pot and the plate stay put as its contents change. */
main > footer {
  grid-area: footer;
  position: relative;
  padding: 0 0.5rem 1.25rem 1.75rem;
  display: flex;
  flex-direction: column;
  justify-content: end;
  gap: 0.6rem;
  height: 15rem;
}
main > footer > p { font: 1.08rem/1.3 var(--font-heading); }
.gauges { display: grid; gap: 0.35rem; }
.readout {
  display: grid;
  grid-template-columns: 3.7em 1fr 5.9em;
  white-space: nowrap;
  align-items: center;
  gap: 0.4rem;
  font-size: 0.85rem;
}
.readout > :last-child { text-align: right; font-variant-numeric: tabular-nums; }
.gauge, .pips { height: 0.6rem; }
.gauge { border-radius: 1rem; background: #ffffff1f; }
.gauge div {
  height: 100%;
  min-width: 0.6rem;
  border-radius: inherit;
  background: #f5932c;
  transition: width 0.15s;
}
#crease .gauge div { background: #5cc8d7; }
.pips { display: flex; gap: min(3px, 2%); }
.pips span { flex: 1; border-radius: 1rem; background: #ffffff1f; transition: background 0.4s; }
.pips .found { background: #8fd43c; }
.buttons { display: flex; gap: 0.5rem; }
.buttons button { flex: 1; min-height: 2.6rem; }

nav { position: absolute; top: 1rem; right: 1rem; display: flex; gap: 0.4rem; }
nav button { border-radius: 50%; width: 2.5rem; height: 2.5rem; }
nav button, .buttons button:not(.primary) {
  background: #24140ccc;
  border: 1px solid #8a6440;
  color: var(--cream);
}
:is(nav, .buttons) button:not(.primary, :disabled):hover { background: #4a2c18; }

.stars { display: flex; gap: 0.1em; color: #8a7058; }
.stars svg { width: 1em; height: 1em; }
.stars .won svg { color: #ffc93c; fill: currentColor; }
footer > .stars { font-size: 2.2rem; line-height: 1; }
footer > .stars .won { animation: pop 0.5s 0.3s backwards cubic-bezier(0.3, 1.8, 0.6, 1); }
footer > .stars .won:nth-child(2) { animation-delay: 0.5s; }
footer > .stars .won:nth-child(3) { animation-delay: 0.7s; }
@keyframes pop { from { scale: 0; } }

dialog { width: 42rem; max-width: calc(100vw - 2rem); background: #2a1a10; color: var(--cream); }
dialog :is(li, p) { margin-top: 0.5rem; }
.dishes {
  display: grid;
  grid-template-columns: repeat(auto-fill, minmax(15rem, 1fr));
  gap: 0.4rem;
  margin-top: 1rem;
}
.dishes button {
  display: grid;
  grid-template-columns: 1fr auto;
  gap: 0 0.5rem;
  padding: 0.45rem 0.8rem;
  border-radius: var(--radius);
  background: #ffffff0c;
  text-align: left;
}
.dishes button:hover, .dishes [aria-current="true"] { background: #f5932c38; }
.dishes strong { font: 600 1.1rem var(--font-heading); }
.dishes .stars { grid-area: 1 / 2 / 3; align-self: center; }

/* In an upright window the pot gets the full width, with the plate above it and the buttons below. */
@media (max-aspect-ratio: 1) {
  main {
    grid-template: "header plate" auto "nav plate" minmax(0, 1fr) "pot pot" min(100vw, 100dvh - 22.5rem) "footer footer" auto / minmax(0, 4fr) minmax(0, 3fr);
  }
  main > header { padding: 0.9rem 0 0 1rem; }
  main > footer {
    height: 13.5rem;
    padding: 0 1rem 1rem;
    background: linear-gradient(transparent, #1d110af0 2rem);
  }
  #plate { margin: 0.6rem; }
  nav { position: relative; inset: auto; grid-area: nav; margin: 0.5rem 1rem; }
  h1 { font-size: 0.65rem; }
}

/* On a phone that's held sideways, there's only room for the plate on the far side of the pot. */
@media (min-aspect-ratio: 3 / 2) and (max-height: 30rem) {
  main {
    grid-template: "header pot ." minmax(0, 1fr) "footer pot plate" auto / 16rem minmax(0, 5fr) minmax(0, 2fr);
  }
  #plate { margin: 0.5rem; }
}
