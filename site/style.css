@import "stet/look";

@palette { color: #ffc857 }

:root {
  --font-heading: Georgia, "Times New Roman", serif;
  --night: #1b1226;
  --dusk: #2b1d3a;
  --edge: #54406a;
  --cream: #fff0cf;
  --faded: #c4b2cf;
  --gold: #ffc857;
}

body { background: var(--night); color: var(--cream) }
main { position: relative }
svg { stroke-linecap: round; stroke-linejoin: round }

button { background: var(--dusk); border-color: var(--edge); color: var(--cream) }
button:hover:enabled { border-color: var(--gold) }
button.primary { background: var(--gold); border-color: var(--gold); color: var(--night) }

/* The view, with the title in its sky. */

#lane { display: block; width: 100%; cursor: move; touch-action: none }

.marquee {
  position: absolute;
  inset: 0 0 auto;
  display: flex;
  flex-wrap: wrap;
  align-items: center;
  gap: 0.5rem;
  padding: 0.6rem 1.25rem 1rem;
  background: linear-gradient(rgb(27 18 38 / 0.85), rgb(27 18 38 / 0.55) 60%, transparent);
}
.marquee h1 { margin: 0 auto 0 0; font-size: 1.6rem; font-style: italic; letter-spacing: 0 }

/* The controls. */

.dashboard {
  display: grid;
  grid-template-columns: minmax(0, 1fr) minmax(0, 1fr);
  align-items: center;
  gap: 1rem 2.5rem;
  max-width: 90rem;
  margin: 0 auto;
  padding: 1rem 1.25rem;
}

.handlebars { display: flex; align-items: center; gap: 1.25rem }
.brake { flex: none; width: 7rem; height: 3rem }

.slider { flex: 1; display: grid; grid-template-columns: 1fr auto; gap: 0.2rem }
.slider span { color: var(--faded) }
.slider b { font-variant-numeric: tabular-nums; white-space: nowrap }
.slider input { grid-column: 1 / -1; width: 100%; min-width: 0; accent-color: var(--gold) }

.usher { display: flex; align-items: center; gap: 1rem }
.usher > div { flex: 1; min-width: 0 }
.usher > button { flex: none; height: 3rem }
.usher p { margin: 0 0 0.3rem; font: italic 1.15rem var(--font-heading) }
.usher p.playing { color: var(--gold) }

.gauge { display: flex; align-items: center; gap: 0.6rem; margin: 0 }
.gauge svg { flex: 1; min-width: 0; height: 2.1rem; padding: 3px; border-radius: 4px; background: #0e0915 }
.gauge figcaption { margin: 0; color: var(--faded); font-size: 0.75rem; line-height: 1.25 }
