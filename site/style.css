@import "stet/look";

@palette { color: #f5932c; gray: warm }

:root {
  --font-heading: "Iowan Old Style", Palatino, Georgia, "Liberation Serif", serif;
  --radius: 10px;
  --cream: #f8ecd4;
  color-scheme: dark;
}

html, body { background: #24150d; }

/* The canvas lies under everything. It draws the pot and the side plate in their empty boxes. */
canvas { position: absolute; inset: 0; width: 100%; height: 100%; touch-action: none; }

/* The pot's box is never less than 75vmin each way. If that leaves too little, the page scrolls. */
main {
  position: relative;
  min-height: 100dvh;
  display: grid;
  grid-template: "header pot" auto "plate pot" minmax(6rem, 1fr) "footer pot" auto / clamp(17rem, 25vw, 24rem) minmax(0, 1fr);
  background: none;
  color: var(--cream);
  user-select: none;
}

main > header { grid-area: header; position: relative; padding: 1.25rem 0.5rem 0 1.75rem; }
#plate { grid-area: plate; margin: 0.75rem 0.5rem 0.75rem 1.75rem; pointer-events: none; }
#pot { grid-area: pot; pointer-events: none; }

h1 {
  font: 600 0.8rem var(--font-sans);
  letter-spacing: 0.14em;
  text-transform: uppercase;
  color: #f5b062;
}
h2 { font: 600 clamp(1.45rem, 2.5vw, 2.4rem) / 1.15 var(--font-heading); margin: 0.3rem 0 0.15rem; }
header p, .readout { color: #dcc6a4; }

/* The footer has room to spare, so that the pot and the plate stay put as its contents change. */
main > footer {
  grid-area: footer;
  position: relative;
  padding: 0 0.5rem 1.25rem 1.75rem;
  display: flex;
  flex-direction: column;
  justify-content: end;
  gap: 0.6rem;
  min-height: 19rem;
}
main > footer > p { margin: 0; font: 1.08rem/1.3 var(--font-heading); }
main > footer > p.notice { font: 600 0.85rem/1.25 var(--font-sans); color: #ffc93c; }
.gauges { display: grid; gap: 0.35rem; }
.readout {
  display: grid;
  grid-template-columns: 3.7em 1fr 5.9em;
  white-space: nowrap;
  align-items: center;
  gap: 0.4rem;
  font-size: 0.85rem;
}
.readout > :last-child { grid-column: 3; text-align: right; font-variant-numeric: tabular-nums; }
.gauge, .pips { height: 0.6rem; }
.gauge { border-radius: 1rem; background: #ffffff1f; }
.gauge div {
  height: 100%;
  min-width: 0.6rem;
  border-radius: inherit;
  background: #f5932c;
  transition: width 0.15s;
}
#crease .gauge div { background: #5cc8d7; }
.pips { display: flex; gap: min(3px, 2%); }
.pips span { flex: 1; border-radius: 1rem; background: #ffffff1f; transition: background 0.4s; }
.pips .found { background: #8fd43c; }
.buttons { display: flex; gap: 0.5rem; }
.buttons button { flex: 1; min-height: 2.6rem; }

/* In a narrow row the words take two lines, so that it's no taller. */
.buttons.minor { gap: 0.25rem; }
.buttons.minor :is(button, label) { min-height: 1.9rem; font-size: 0.75rem; line-height: 1.1; }
.buttons.minor button { padding: 0 0.2rem; white-space: normal; }
.buttons.minor label { flex: 0 0 min-content; display: flex; align-items: center; gap: 0.3rem; margin-left: auto; }
.buttons.minor input { flex: none; margin: 0; }

nav { position: absolute; top: 1rem; right: 1rem; display: flex; gap: 0.4rem; }
nav button { border-radius: 50%; width: 2.5rem; height: 2.5rem; }
nav button, .buttons button:not(.primary) {
  background: #24140ccc;
  border: 1px solid #8a6440;
  color: var(--cream);
}
:is(nav, .buttons) button:not(.primary, :disabled):hover { background: #4a2c18; }

.stars, .stars > span { display: flex; gap: 0.1em; color: #8a7058; }
.stars svg { width: 1em; height: 1em; }
.stars .won svg { color: #ffc93c; fill: currentColor; }
.stars .eye { align-items: center; margin-inline: 0.2em; color: #5cc8d7; }
footer > .stars { font-size: 2.2rem; line-height: 1; }
footer > .stars :is(.won, .eye) { animation: pop 0.5s 0.3s backwards cubic-bezier(0.3, 1.8, 0.6, 1); }
footer > .stars .won:nth-child(2) { animation-delay: 0.5s; }
footer > .stars .won:nth-child(3) { animation-delay: 0.7s; }
footer > .stars .eye { animation-delay: 0.9s; }
@keyframes pop { from { scale: 0; } }

dialog { width: 42rem; max-width: calc(100vw - 2rem); background: #2a1a10; color: var(--cream); }
dialog h2 { outline: none; }
dialog textarea { width: 100%; margin-top: 0.5rem; user-select: text; }
dialog :is(li, p) { margin-top: 0.5rem; }
.dishes {
  display: grid;
  grid-template-columns: repeat(auto-fill, minmax(min(15rem, 100%), 1fr));
  gap: 0.4rem;
  margin-top: 1rem;
}
.dishes button {
  display: grid;
  grid-template-columns: 1fr auto;
  align-content: start;
  gap: 0 0.5rem;
  padding: 0.45rem 0.8rem;
  border-radius: var(--radius);
  background: #ffffff0c;
  text-align: left;
}
.dishes button:hover, .dishes [aria-current="true"] { background: #f5932c38; }
.dishes strong { font: 600 1.1rem var(--font-heading); }
.dishes .stars { grid-area: 1 / 2 / 3; align-self: center; flex-direction: row-reverse; }
.dishes .attempt { font-size: 0.85rem; color: #8fd43c; }

/* Where there's height to spare beside the pot, the switch has a line of its own. */
@media (height >= 36rem) and (aspect-ratio > 1) and (width >= calc(17rem + 75vh)) {
  main > footer { min-height: 21.2rem; }
  .buttons.minor { flex-wrap: wrap; }
  .buttons.minor label { flex: none; gap: 0.5rem; margin: 0 50% 0 0; font-size: 0.85rem; }
}

/* On a phone that's held sideways, there's only room for the plate on the far side of the pot. */
@media (height <= 30rem) {
  main {
    grid-template: "header pot nav" auto "footer pot nav" 1fr "footer pot plate" 50vmin / 15rem minmax(75vmin, 5fr) minmax(4rem, 2fr);
  }
  main > header { padding: 0.6rem 0.5rem 0 1rem; }
  main > footer { min-height: 0; gap: 0.3rem; padding: 0 0.5rem 0.6rem 1rem; }
  main > footer > p { font-size: 0.95rem; }
  #plate { margin: 0.4rem; }
  nav { position: relative; inset: auto; grid-area: nav; flex-wrap: wrap; place-content: start end; margin: 0.5rem; }
  h1 { font-size: 0.65rem; }
}

/* With no room beside the pot, the words go below it. The canvas stops there, and so does the cloth. */
@media (max-aspect-ratio: 1), (width < calc(17rem + 75vh)), (height <= 30rem) and (width < calc(20rem + 75vh)) {
  main {
    grid-template: "header header" auto "pot nav" auto "pot plate" 1fr "footer footer" auto / 75vmin minmax(0, 1fr);
  }
  canvas { grid-row-end: footer-start; }
  main > header { padding: 0.5rem 0 0 1rem; }
  main > footer {
    min-height: 13.9rem;
    gap: 0.45rem;
    padding: 0.4rem 1rem 0.6rem;
    border-top: 1px solid #8a6440;
  }
  main > footer > p { font-size: 0.95rem; }
  #pot { min-height: 75vmin; }
  #plate { margin: 0.3rem; }
  nav { position: relative; inset: auto; grid-area: nav; flex-wrap: wrap; place-content: start center; margin: 0.5rem 0 0; }
  h1 { font-size: 0.65rem; }
}

/* In a tall window the pot gets the full width, with the plate above it. */
@media (max-aspect-ratio: 1) and (height >= calc(24.3rem + 75vw)) {
  main {
    grid-template: "header plate" auto "nav plate" 1fr "pot pot" min(100vw, 100dvh - 24.3rem) "footer footer" auto / minmax(0, 4fr) minmax(0, 3fr);
  }
  main > header { padding-top: 0.9rem; }
  main > footer { min-height: 15.5rem; padding-bottom: 0.5rem; }
  main > footer > p { font-size: 1.08rem; }
  #plate { margin: 0.6rem; }
  nav { justify-content: start; margin: 0.5rem 1rem; }
}

/* A squarish window has only a strip below the pot, so the gauges come first and the title last. */
@media (height < calc(18.9rem + 75vw)) and ((max-aspect-ratio: 1) or (width < calc(17rem + 75vh)) or ((height <= 30rem) and (width < calc(20rem + 75vh)))) {
  main {
    grid-template: "pot nav" min-content "pot plate" 0fr "footer footer" auto "header header" min-content / 75vmin minmax(0, 1fr);
  }

  /* The words wrap a lot here, so the window alone sizes the pot, and the footer gets the rest. */
  #pot { min-height: max(75vmin, 100dvh - 14.75rem); }
  main > header { padding: 0.25rem 0.75rem 0.75rem; }
  main > footer {
    display: grid;
    grid-template: "notice notice" auto "gauges buttons" auto "advice buttons" 1fr "minor minor" auto / minmax(0, 1fr) clamp(5.75rem, 23vw, 12rem);
    gap: 0.15rem 0.6rem;
    min-height: 8.4rem;
    padding: 0.3rem 0.5rem 0.3rem 0.75rem;
  }
  main > footer > p { grid-area: advice; font-size: 0.9rem; line-height: 1.2; }
  main > footer > p.notice { grid-area: notice; }
  .gauges, footer > .stars { grid-area: gauges; }
  .gauges { gap: 0; line-height: 1.25; }
  .readout { font-size: 0.8rem; }
  .buttons { grid-area: buttons; flex-direction: column; gap: 0.25rem; }
  .buttons button { flex: none; min-height: 2.1rem; padding: 0 0.3rem; }
  .buttons.minor { grid-area: minor; flex-direction: row; margin-top: 0.15rem; }
  .buttons.minor button { flex: 1; }
}
