@import "stet/look";

@palette { color: #ffc857 }

:root {
  --font-heading: Georgia, "Times New Roman", serif;
  --night: #1b1226;
  --dusk: #2b1d3a;
  --edge: #54406a;
  --cream: #fff0cf;
  --faded: #c4b2cf;
  --gold: #ffc857;
}

html, body, main { background: var(--night); color: var(--cream) }
svg { stroke-linecap: round; stroke-linejoin: round }

button { background-color: var(--dusk); border: 1px solid var(--edge); color: var(--cream) }
button:hover:enabled { border-color: var(--gold) }
button.primary { background: var(--gold); border-color: var(--gold); color: var(--night) }

/* More tickets can bring a scrollbar. It lies over the page's margin, so nothing else moves.
   A window that's too narrow for the controls still has to scroll sideways. */
@media (min-width: 22rem) {
  html { overflow-x: hidden; scrollbar-width: thin }
  main { width: 100vw }
}

/* The title and the view. */

#lane {
  display: block;
  width: 100%;
  cursor: move;
  touch-action: none;
  /* The view fades out at its sides. */
  mask-image: linear-gradient(90deg, transparent 0.2%, #000 2%, #000 98%, transparent 99.8%);
}

.marquee {
  display: flex;
  flex-wrap: wrap;
  align-items: center;
  gap: 0.5rem;
  padding: 0.5rem 1.25rem;
}
.marquee h1 { margin: 0; font-size: 1.6rem; font-style: italic; letter-spacing: 0 }
.tagline { margin: 0 0 0 0.75rem; color: var(--faded) }
/* It's as wide with either label, so that pressing it never wraps the row. */
.fence-switch { width: 9.4em; padding-inline: 0; white-space: nowrap }

/* The controls. */

.dashboard {
  display: grid;
  grid-template-columns: minmax(0, 1fr) minmax(0, 1fr);
  align-items: center;
  gap: 0.8rem 2.5rem;
  max-width: 90rem;
  margin: 0 auto;
  padding: 0.75rem 1.25rem;
}

.handlebars { display: flex; align-items: center; gap: 1.25rem }
.brake { flex: none; width: 7rem; height: 3rem }

.slider { flex: 1; display: grid; grid-template-columns: 1fr auto; gap: 0.2rem }
.slider span { color: var(--faded) }
.slider b { font-variant-numeric: tabular-nums; white-space: nowrap }
.slider input { grid-column: 1 / -1; width: 100%; min-width: 0; accent-color: var(--gold) }

.usher { display: flex; align-items: center; gap: 1rem }
.usher > div { flex: 1; min-width: 0 }
.usher > button { flex: none; height: 3rem }
.advice { display: grid; align-items: end; margin-bottom: 0.3rem; font: italic 1.15rem var(--font-heading) }
.advice::after { content: attr(data-longest); visibility: hidden }
.advice::after, .advice p { grid-area: 1 / 1; margin: 0 }
.advice .playing { color: var(--gold) }

.gauge { display: flex; align-items: center; gap: 0.6rem; margin: 0 }
.gauge.unfenced { visibility: hidden }
.gauge svg { flex: 1; min-width: 0; height: 2.1rem; padding: 3px; border-radius: 4px; background: #0e0915 }
.gauge figcaption { margin: 0; color: var(--faded); font-size: 0.75rem; line-height: 1.25 }

/* The tickets. */

.tally { margin: 0 auto 0 0.5rem; color: var(--gold) }

.tickets { grid-column: 1 / -1; display: grid; grid-template-columns: repeat(auto-fit, minmax(10.4rem, 1fr)); gap: 0.5rem }
.ticket { justify-content: start; gap: 0.45rem; height: 3.75rem; padding: 0.4rem; border-style: dashed; text-align: start }
.ticket b { font: bold 0.9rem / 1.15 var(--font-heading) }
.ticket small { display: block; color: inherit; opacity: 0.8; font-size: 0.7rem; font-weight: normal; white-space: nowrap }
.ticket.seen { border-style: solid; background: var(--cream); color: var(--night) }
.ticket[aria-current="true"] { box-shadow: 0 0 0 2px var(--night), 0 0 0 4px var(--gold) }
.ticket .still { flex: none; width: 3.15rem; height: 2.25rem; border-radius: 3px }

.mystery {
  display: grid;
  place-items: center;
  background: repeating-linear-gradient(90deg, var(--night) 0 3px, var(--edge) 3px 5px);
  font: bold 1.3rem var(--font-heading);
}

/* The dialogs. */

dialog { border: 1px solid var(--edge); background: var(--night); color: var(--cream) }
dialog::backdrop { background: rgb(14 9 21 / 0.75) }
dialog header { display: flex; align-items: center; justify-content: space-between; gap: 1rem }
dialog h2 { margin: 0; font: italic bold 1.6rem var(--font-heading); overflow-wrap: anywhere }
/* The notice of a failed save appears in here too, and has colors of its own. */
dialog p:where(:not([role="alert"])) { color: var(--faded) }

.studio { width: 62rem; max-width: calc(100vw - 1rem); max-height: calc(100dvh - 1rem); padding-block: 1rem }
.studio > p { margin: 0 0 0.75rem }
.paper { position: relative }
.workbench { display: grid; grid-template-columns: minmax(0, 1fr) 19rem; align-items: start; gap: 1rem 1.25rem }

.studio [role="tabpanel"] { padding: 0 }

.rack { display: flex; flex-wrap: wrap; align-items: center; gap: 0.5rem; margin: 0.5rem 0; padding-bottom: 0.6rem; border-bottom: 1px solid var(--edge) }
.rack [role="tablist"] { flex: 100%; display: grid; grid-template-columns: repeat(auto-fill, minmax(8.5rem, 1fr)); gap: 0.5rem; overflow: visible; border: 0; box-shadow: none }
.rack [role="tab"] { justify-content: start; gap: 0.4rem; height: 2.9rem; margin: 0; padding: 0.3rem; border-radius: var(--radius); text-align: start }
.rack [aria-selected="true"] { background: var(--cream); color: var(--night) }
.rack .still { flex: none; width: 3.15rem; height: 2.25rem; border-radius: 3px }
.rack [role="tab"] span, .ticket b { display: -webkit-box; -webkit-box-orient: vertical; -webkit-line-clamp: 2; overflow: hidden; overflow-wrap: anywhere; white-space: normal }
.rack [role="tab"] span { font: bold 0.8rem / 1.15 var(--font-heading) }
.name { flex: 0 1 15rem; display: flex; align-items: center; gap: 0.5rem; color: var(--faded) }
.name input { flex: 1; width: 0; border-color: var(--edge); background: var(--dusk); color: var(--cream) }
.rack .buttons button { padding-inline: 0.6rem }
.rack > p { flex: 1 0 9.5rem; margin: 0; color: var(--gold); text-align: end }

/* This lies over the pad's corner, so the pad doesn't jump when it goes after her first stroke. */
.unreadable {
  position: absolute;
  margin: 0.25rem;
  padding: 0.1rem 0.6rem;
  border-radius: 4px;
  background: var(--night);
  color: var(--gold);
  font-weight: bold;
  pointer-events: none;
}

#pad { display: block; width: 100%; height: auto; border-radius: 6px; cursor: crosshair; touch-action: none }
#pad .previous { opacity: 0.2 }

/* The pen and its hint are only for someone who's using the keys. */
#pad:focus:not(:focus-visible) { outline: none }
#pad .pen { visibility: hidden; fill: white; stroke: var(--night) }
#pad .pen.down { fill: var(--night); stroke: white }
#pad:focus-visible .pen { visibility: visible }
.hints { display: grid }
.hints span { grid-area: 1 / 1 }
#pen-keys, .studio:has(#pad:focus-visible) .hints { visibility: hidden }
.studio:has(#pad:focus-visible) #pen-keys { visibility: visible }

.tools { align-self: stretch; display: flex; flex-direction: column; gap: 0.7rem }
.tools > .primary { height: 3rem; margin-top: auto }
.paints, .buttons { display: flex; justify-content: space-between; gap: 0.4rem }
.paints button { width: 2.2rem; height: 2.2rem; min-height: 0; padding: 0; border-radius: 50% }
.buttons button { flex: auto; padding-inline: 0.4rem }
.buttons [aria-pressed="true"] { background: var(--cream); color: var(--night) }
.paints [aria-pressed="true"], .thumbnail[aria-current="true"] { box-shadow: 0 0 0 2px var(--night), 0 0 0 4px var(--gold) }

/* A paint is known by its color, so in high contrast only its edge follows the theme. */
@media (forced-colors: active) {
  .paints button { forced-color-adjust: none; border-color: CanvasText; outline-color: Highlight }
}

.fence-order { display: grid; gap: 0.5rem; padding-top: 0.7rem; border-top: 1px solid var(--edge) }
.fence-order p { margin: 0 }
.fence-order p b { color: var(--cream); white-space: nowrap }

.reel { grid-column: 1 / -1; display: flex; flex-wrap: wrap; gap: 0.5rem }
.reel li { gap: 0; padding: 0; border: 0; background: var(--dusk) }
.reel li button:not(.thumbnail) { width: 1.5rem; min-width: 0; border: 0 }
.thumbnail { position: relative; height: auto; padding: 0; overflow: hidden }
.thumbnail .still { width: 4.9rem; height: 3.5rem }
.thumbnail span { position: absolute; top: 1px; left: 4px; color: var(--night); font-size: 0.75rem; font-weight: bold }

.help { width: 56rem; max-width: calc(100vw - 1rem) }
.toy svg { width: 100%; height: auto }
.toy text { fill: var(--night); font-size: 12px; font-weight: bold; text-anchor: middle }
.toy line { stroke: var(--gold); stroke-width: 1.5 }
.toy circle { fill: var(--gold) }
.toy .picket { fill: var(--faded) }
.toy p { color: var(--gold); text-align: center }

/* Phones and small windows. */

@media (max-height: 47rem) and (min-width: 42rem) {
  .studio { width: 58rem; padding-block: 0.5rem }
  .studio > p { margin-bottom: 0.3rem }
  .rack { gap: 0.3rem 0.5rem; margin: 0.3rem 0; padding-bottom: 0.3rem }
  .rack [role="tab"] { height: 2.6rem; padding-block: 0 }
  .name { flex-basis: 12rem }
  .workbench { row-gap: 0.5rem }
  .tools { gap: 0.5rem }
  .fence-order { gap: 0.25rem; padding-top: 0.5rem }
  .thumbnail .still { width: 4.2rem; height: 3rem }
}

@media (max-width: 76rem) {
  .tagline { display: none }
}

@media (max-width: 60rem) {
  .dashboard { grid-template-columns: minmax(0, 1fr) }
}

@media (max-width: 57rem) {
  .rack > p { order: 1; min-height: 1lh; text-align: start }
}

@media (max-width: 42rem) {
  .marquee, .dashboard { padding-inline: 0.75rem }
  .marquee { gap: 0.4rem }
  .marquee h1 { font-size: 1.25rem }
  .marquee button { flex: 1 1 30%; padding-inline: 0.2rem; font-size: 0.8rem; white-space: nowrap }
  .tally { margin: 0 0 0 auto; font-size: 0.8rem }
  .handlebars { gap: 0.75rem; font-size: 0.8rem }
  .brake { width: 5.6rem; padding-inline: 0.3rem }
  .advice { min-height: 2.4em; font-size: 1rem }
}

/* The studio's controls are in one column. */
@media (max-width: 42rem), (max-height: 39rem) and (min-width: 34rem) {
  .studio { padding: 0.75rem }
  .studio h2 { font-size: 1.3rem }
  .name, .rack > .buttons { flex: 100% }
  .rack .buttons button { flex: 1 }
  .rack > p { order: 1; min-height: 1lh; text-align: center }
  .workbench { grid-template-columns: minmax(0, 1fr); row-gap: 0.75rem }
  .tools { order: 1 }
  .thumbnail .still { width: 4.2rem; height: 3rem }
}

/* In a short window, the pad stays in sight while that column scrolls beside it. */
@media (max-height: 39rem) and (min-width: 34rem) {
  .studio {
    --pad: min((100dvh - 2.75rem) * 1.4, 100vw - 23rem);
    width: calc(var(--pad) + 22rem);
    padding-left: calc(var(--pad) + 1.5rem);
  }
  .paper { position: fixed; top: 50%; width: var(--pad); translate: calc(-100% - 0.75rem) -50% }
}

/* All but the view and the tickets has to fit in stage.stet's packed_dashboard_height. */
@media (max-height: 32rem) and (min-width: 40rem) and (max-width: 60rem) {
  .marquee { flex-wrap: nowrap; gap: 0.4rem; padding: 0.2rem 0.75rem }
  .marquee h1 { font-size: 1.1rem; line-height: 1 }
  .marquee button { flex: none; padding-inline: 0.4rem; font-size: 0.8rem }
  .tally { margin: 0 auto 0 0.25rem; font-size: 0.8rem; line-height: 1 }
  .dashboard { grid-template-columns: minmax(0, 1fr) minmax(0, 1fr); gap: 0.6rem 1rem; padding: 0.4rem 0.75rem }
  .handlebars, .usher { gap: 0.6rem; font-size: 0.8rem }
  .brake { width: 5.6rem; padding-inline: 0.3rem }
  .usher > button { padding-inline: 0.4rem }
  .advice { min-height: 0; font-size: 1rem; line-height: 1.15 }
}
