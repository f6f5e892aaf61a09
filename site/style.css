@import "stet/look";

@palette { color: #f5932c; gray: warm }

:root {
  --font-heading: "Iowan Old Style", Palatino, Georgia, "Liberation Serif", serif;
  --radius: 10px;
  color-scheme: dark;

  --cream: #f8ecd4;         /* words */
  --carrot: #f5932c;        /* Streaks. The palette can't read a variable, so it has this too. */
  --carrot-wash: #f5932c38; /* the menu's current dish */
  --sky: #5cc8d7;           /* Crease and eyes */
  --pea: #8fd43c;           /* finds */
  --gold: #ffc93c;          /* stars and notices */
  --edge: #8a6440;          /* borders */
  --groove: #ffffff1f;      /* the empty part of a gauge */
}

html, body { background: #24150d; }

/* The canvas lies under everything. It draws the pot and the side plate in their empty boxes. */
canvas { position: absolute; inset: 0; width: 100%; height: 100%; touch-action: none; }

main { position: relative; min-height: 100dvh; background: none; color: var(--cream); user-select: none; }
main > header { grid-area: header; position: relative; }
#plate { grid-area: plate; pointer-events: none; }
#pot { grid-area: pot; pointer-events: none; }

h1 {
  font: 600 0.8rem var(--font-sans);
  letter-spacing: 0.14em;
  text-transform: uppercase;
  color: #f5b062;
}
h2 { font: 600 clamp(1.45rem, 2.5vw, 2.4rem) / 1.15 var(--font-heading); margin: 0.3rem 0 0.15rem; }
header p, .readout { color: #dcc6a4; }

main > footer {
  grid-area: footer;
  position: relative;
  display: flex;
  flex-direction: column;
  justify-content: end;
  gap: 0.6rem;
  min-height: var(--footer-height);
}
main > footer > p { margin: 0; font: 1.08rem/1.3 var(--font-heading); }
main > footer > p.notice { font: 600 0.85rem/1.25 var(--font-sans); color: var(--gold); }
.gauges { display: grid; gap: 0.35rem; }
.readout {
  display: grid;
  grid-template-columns: 3.7em 1fr 5.9em;
  white-space: nowrap;
  align-items: center;
  gap: 0.4rem;
  font-size: 0.85rem;
}
.readout > :last-child { grid-column: 3; text-align: right; font-variant-numeric: tabular-nums; }
.gauge, .pips { height: 0.6rem; }
.gauge { border-radius: 1rem; background: var(--groove); }
.gauge div {
  height: 100%;
  min-width: 0.6rem;
  border-radius: inherit;
  background: var(--carrot);
  transition: width 0.15s;
}
#crease .gauge div { background: var(--sky); }
.pips { display: flex; gap: min(3px, 2%); }
.pips span { flex: 1; border-radius: 1rem; background: var(--groove); transition: background 0.4s; }
.pips .found { background: var(--pea); }
.buttons { display: flex; gap: 0.5rem; }
.buttons button { flex: 1; min-height: 2.6rem; }

/* In a narrow row the words take two lines, so that it's no taller. */
.buttons.minor { gap: 0.25rem; }
.buttons.minor :is(button, label) { min-height: 1.9rem; font-size: 0.75rem; line-height: 1.1; }
.buttons.minor button { padding: 0 0.2rem; white-space: normal; }
.buttons.minor label { flex: 0 0 min-content; display: flex; align-items: center; gap: 0.3rem; margin-left: auto; }
.buttons.minor input { flex: none; margin: 0; }

nav { display: flex; gap: 0.4rem; }
nav button { border-radius: 50%; width: 2.5rem; height: 2.5rem; }
nav button, .buttons button:not(.primary) {
  background: #24140ccc;
  border: 1px solid var(--edge);
  color: var(--cream);
}
:is(nav, .buttons) button:not(.primary, :disabled):hover { background: #4a2c18; }

.stars, .stars > span { display: flex; gap: 0.1em; color: #8a7058; }
.stars svg { width: 1em; height: 1em; }
.stars .won svg { color: var(--gold); fill: currentColor; }
.stars .eye { align-items: center; margin-inline: 0.2em; color: var(--sky); }
footer > .stars { font-size: 2.2rem; line-height: 1; }
footer > .stars :is(.won, .eye) { animation: pop 0.5s 0.3s backwards cubic-bezier(0.3, 1.8, 0.6, 1); }
footer > .stars .won:nth-child(2) { animation-delay: 0.5s; }
footer > .stars .won:nth-child(3) { animation-delay: 0.7s; }
footer > .stars .eye { animation-delay: 0.9s; }
@keyframes pop { from { scale: 0; } }

dialog { width: 42rem; max-width: calc(100vw - 2rem); background: #2a1a10; color: var(--cream); }
dialog h2 { outline: none; }
dialog textarea { width: 100%; margin-top: 0.5rem; user-select: text; }
dialog :is(li, p) { margin-top: 0.5rem; }
.dishes {
  display: grid;
  grid-template-columns: repeat(auto-fill, minmax(min(15rem, 100%), 1fr));
  gap: 0.4rem;
  margin-top: 1rem;
}
.dishes button {
  display: grid;
  grid-template-columns: 1fr auto;
  align-content: start;
  gap: 0 0.5rem;
  padding: 0.45rem 0.8rem;
  border-radius: var(--radius);
  background: #ffffff0c;
  text-align: left;
}
.dishes button:hover, .dishes [aria-current="true"] { background: var(--carrot-wash); }
.dishes strong { font: 600 1.1rem var(--font-heading); }
.dishes .stars { grid-area: 1 / 2 / 3; align-self: center; flex-direction: row-reverse; }
.dishes .attempt { font-size: 0.85rem; color: var(--pea); }

/*
 * The layouts. There are three, and each window has just one of them:
 *
 *   Beside     The words are to the left of the pot. The other two start from this one.
 *   Sideways   The same, squeezed for a phone that's held sideways.
 *   Below      The words are under the pot. Tall and Squarish are kinds of it.
 *
 * They all follow from one rule: the pot's box is never less than 75vmin each way. A layout is used
 * while that fits with the rest, and if none does, the page scrolls.
 *
 * Each sets --footer-height with room to spare, so that the pot and the plate stay put as the
 * footer's contents change. A media query can't read a variable, so it spells out the lengths that
 * have to fit, and those must be changed along with the layout's own.
 */

/* Beside needs 17rem for the words, and then the pot. */
main {
  --footer-height: 19rem;
  display: grid;
  grid-template: "header pot" auto "plate pot" minmax(6rem, 1fr) "footer pot" auto / clamp(17rem, 25vw, 24rem) minmax(0, 1fr);
}
main > header { padding: 1.25rem 0.5rem 0 1.75rem; }
main > footer { padding: 0 0.5rem 1.25rem 1.75rem; }
#plate { margin: 0.75rem 0.5rem 0.75rem 1.75rem; }
nav { position: absolute; top: 1rem; right: 1rem; }

/* Where Beside has height to spare, the switch gets a line of its own, of 2.2rem. */
@media (height >= 36rem) and (aspect-ratio > 1) and (width >= calc(17rem + 75vh)) {
  main { --footer-height: calc(19rem + 2.2rem); }
  .buttons.minor { flex-wrap: wrap; }
  .buttons.minor label { flex: none; gap: 0.5rem; margin: 0 50% 0 0; font-size: 0.85rem; }
}

/* Sideways needs 15rem for the words, the pot, and then 5rem for the plate's 4rem and some air. */
@media (height <= 30rem) and (width >= calc(15rem + 75vh + 5rem)) {
  main {
    --footer-height: 0px;
    grid-template: "header pot nav" auto "footer pot nav" 1fr "footer pot plate" 50vmin / 15rem minmax(75vmin, 5fr) minmax(4rem, 2fr);
  }
  main > header { padding: 0.6rem 0.5rem 0 1rem; }
  main > footer { gap: 0.3rem; padding: 0 0.5rem 0.6rem 1rem; }
  main > footer > p { font-size: 0.95rem; }
  #plate { margin: 0.4rem; }
  nav { position: relative; inset: auto; grid-area: nav; flex-wrap: wrap; place-content: start end; margin: 0.5rem; }
  h1 { font-size: 0.65rem; }
}

/* Below is for a window that's upright, or too narrow for Beside, or too narrow for Sideways. */
@media (max-aspect-ratio: 1), (width < calc(17rem + 75vh)), (height <= 30rem) and (width < calc(15rem + 75vh + 5rem)) {
  main {
    --footer-height: 13.9rem;
    grid-template: "header header" auto "pot nav" auto "pot plate" 1fr "footer footer" auto / 75vmin minmax(0, 1fr);
  }

  /* The canvas stops at the words, and so does the cloth. */
  canvas { grid-row-end: footer-start; }
  main > header { padding: 0.5rem 0 0 1rem; }
  main > footer { gap: 0.45rem; padding: 0.4rem 1rem 0.6rem; border-top: 1px solid var(--edge); }
  main > footer > p { font-size: 0.95rem; }
  #pot { min-height: 75vmin; }
  #plate { margin: 0.3rem; }
  nav { position: relative; inset: auto; grid-area: nav; flex-wrap: wrap; place-content: start center; margin: 0.5rem 0 0; }
  h1 { font-size: 0.65rem; }

  /*
   * Tall needs 8.8rem for the title and the round buttons, then the pot, and then its footer. The
   * plate goes above the pot, which gets the height that's left, up to the full width.
   */
  @media (max-aspect-ratio: 1) and (height >= calc(8.8rem + 75vw + 15.5rem)) {
    main {
      --footer-height: 15.5rem;
      --pot-height: min(100vw, 100dvh - 8.8rem - var(--footer-height));
      grid-template: "header plate" auto "nav plate" 1fr "pot pot" var(--pot-height) "footer footer" auto / minmax(0, 4fr) minmax(0, 3fr);
    }
    main > header { padding-top: 0.9rem; }
    main > footer { padding-bottom: 0.5rem; }
    main > footer > p { font-size: 1.08rem; }
    #plate { margin: 0.6rem; }
    nav { justify-content: start; margin: 0.5rem 1rem; }
  }

  /*
   * Squarish is for a window that's too short for Below's 5rem of title, its pot and its footer.
   * That leaves only a strip under the pot, so the gauges come first and the title last.
   */
  @media (height < calc(5rem + 75vw + 13.9rem)) {
    main {
      --footer-height: 8.4rem;
      grid-template: "pot nav" min-content "pot plate" 0fr "footer footer" auto "header header" min-content / 75vmin minmax(0, 1fr);
    }

    /*
     * The words wrap a lot here, so the window alone sizes the pot, and the footer gets the rest.
     * The pot leaves 6.35rem for the title and for lines that wrap.
     */
    #pot { min-height: max(75vmin, 100dvh - var(--footer-height) - 6.35rem); }
    main > header { padding: 0.25rem 0.75rem 0.75rem; }
    main > footer {
      display: grid;
      grid-template: "notice notice" auto "gauges buttons" auto "advice buttons" 1fr "minor minor" auto / minmax(0, 1fr) clamp(5.75rem, 23vw, 12rem);
      gap: 0.15rem 0.6rem;
      padding: 0.3rem 0.5rem 0.3rem 0.75rem;
    }
    main > footer > p { grid-area: advice; font-size: 0.9rem; line-height: 1.2; }
    main > footer > p.notice { grid-area: notice; }
    .gauges, footer > .stars { grid-area: gauges; }
    .gauges { gap: 0; line-height: 1.25; }
    .readout { font-size: 0.8rem; }
    .buttons { grid-area: buttons; flex-direction: column; gap: 0.25rem; }
    .buttons button { flex: none; min-height: 2.1rem; padding: 0 0.3rem; }
    .buttons.minor { grid-area: minor; flex-direction: row; margin-top: 0.15rem; }
    .buttons.minor button { flex: 1; }
  }
}
