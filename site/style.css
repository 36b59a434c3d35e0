@import "stet/look";

/* This adds no styles. It turns on `@variant`, by which the layouts are named. */
@import "tailwindcss/utilities" source(none);
@import "./layouts.css";

@palette { color: #a99cff }

:root {
  --font-heading: "Iowan Old Style", Palatino, Georgia, serif;
  --gold: #fbbd37;
  --faint-gold: #fbbd3726;
  --ink: #1a1433;
  --night: #0a0920;
  --sheer-night: #0a0920d0;
  --panel: #17143299;
  --line: #b9adff2b;
  --dim: #c3bce0;
  --alarm: #ff8fa6;
  --tools-height: 32px;
  --advice-height: 4.6rem;
  --least-planet-height: 90px;
  background: var(--night);
}

main {
  display: grid;
  grid-template:
    "header header" auto
    "scores aside" auto
    "sky aside" minmax(var(--least-planet-height), 1fr)
    "gauge aside" auto
    / minmax(0, 1fr) clamp(350px, 33vw, 580px);
  gap: 0.6rem 1.75rem;
  min-height: 100dvh;
  padding: 0.9rem 1.5rem 1.1rem;
  background: radial-gradient(ellipse at 33% 46%, #221b54, var(--night) 62%);
}

main > header { grid-area: header; display: flex; flex-wrap: wrap; align-items: center; justify-content: space-between; gap: 0.3rem 1rem }
h1, p { margin: 0 }
main dialog { background: #1a1640; border-color: var(--line) }
main :is(.tools, footer) button:not(.primary, .ghost, .plain) { background: #352e6b }
main :is(.tools, footer) button:not(.primary, .plain, :disabled):hover { background: #453c88 }
h1 { font-size: 1.55rem; font-weight: 600; color: #f3ecd9 }
.terms { display: flex; gap: 0.4rem; margin-inline-end: auto }
.head-start { background: var(--faint-gold); color: var(--gold) }
.tools { display: flex; gap: 0.25rem }

/* The map is sized to fit this, and the key and the list run on below the screen if they must. */
aside { grid-area: aside; container-type: size; display: flex; flex-direction: column; gap: 0.6rem }

/* The ending's banner takes its room from the canvas, so that it covers no boulder. */
.sky { grid-area: sky; position: relative; display: grid; grid-template: minmax(0, 1fr) auto / minmax(0, 1fr) }

.sky canvas {
  grid-area: 1 / 1 / 2 / 2;
  position: absolute;
  inset: 0;
  width: 100%;
  height: 100%;
  mask: linear-gradient(transparent, black 4% 96%, transparent);
  touch-action: pan-y pinch-zoom;
  cursor: grab;
}

.sky canvas.inviting { cursor: pointer }

/* The map and its key share these. */
.gold { --side: var(--gold); --shape: polygon(50% 0, 80% 9%, 98% 35%, 97% 66%, 79% 91%, 50% 100%, 20% 90%, 2% 65%, 4% 34%, 21% 10%) }
.teal { --side: #50e2d9; --shape: polygon(50% 0, 100% 38%, 82% 97%, 18% 97%, 0 38%) }
.stacks_only { --ground: #6b3f66 }
.lost { --ground: repeating-linear-gradient(135deg, #5c1730 0 6px, #471228 6px 12px) }
.landing::after { content: ""; position: absolute; inset: 0; border: 2px dashed white; border-radius: inherit }

.stone {
  display: inline-grid;
  place-content: center;
  width: calc(1.65em + var(--weight, 1) * 0.35em);
  aspect-ratio: 1;
  clip-path: var(--shape);
  background: linear-gradient(135deg, #fff9, #fff0 45%, #0000 55%, #0007) var(--side);
  color: var(--ink);
  font-weight: 700;
  line-height: 1;
}

.risk {
  display: inline-block;
  width: 14px;
  border-radius: 50%;
  background: var(--alarm);
  color: #3a0615;
  font: 800 10px/14px var(--font-sans);
  text-align: center;
}

.doomed { background: #e0224c; color: white; scale: 1.25 }

@variant phone, tablet {
  main {
    grid-template: "header" "scores" "sky" minmax(var(--least-planet-height), 1fr) "gauge" "chart" "advice" "key" "past" 8rem / minmax(0, 1fr);
    gap: 0.4rem;
    padding: 0.35rem 0.7rem 1rem;
    background: radial-gradient(circle at 50% 300px, #221b54, var(--night) 420px);
  }

  /* This makes the rows down to the forecast fill the screen, so the planet gets what the rest leave. */
  main::before { content: ""; grid-area: header / 1 / advice / 2; height: min(100dvh - 0.5rem, 100vw + 30rem) }
  aside { display: contents }
  h1 { font-size: 1.25rem }
}

/* Stet's look makes buttons taller for a finger. */
@media (pointer: coarse) {
  :root { --tools-height: 44px }
}

@variant phone, sideways {
  :root { --advice-height: 3.3rem }
}

/* A head start goes under the rules' name, in the same height, so that the header gains no row. */
@variant narrow-header {
  .terms:has(.head-start) { flex-direction: column; gap: 0 }
  .terms:has(.head-start) .badge { min-height: 0; padding: 0; background: none; font-size: 0.65rem; line-height: 1 }
}

@variant phone {
  main { gap: 0.25rem }
  main > header { justify-content: center; gap: 0.1rem 0.5rem }
  h1 { font-size: min(1.25rem, 5.2vw) }
  .terms { margin-inline-end: 0 }
  .tools { width: 100%; justify-content: space-between; gap: 0 }
}

@variant small-window, sideways {
  main {
    grid-template-columns: minmax(0, 1fr) minmax(0, 1fr);
    gap: 0.2rem 0.8rem;
    padding: 0.2rem 0.7rem;
    background: radial-gradient(circle at 25% 50dvh, #221b54, var(--night) 420px);
  }

  main > header { gap: 0 0.5rem }
  h1 { font-size: min(1.25rem, 2.6vw) }
  aside { gap: 0.2rem }
}

@variant phone, small-window, sideways {
  .tools button { padding-inline: 0.45rem; gap: 0.25rem; font-size: 0.8rem }
}

/* A high-contrast theme drops backgrounds and shadows. So the parts that are drawn with them opt out,
   and use the theme's colors themselves. Only the sides and the planet keep their own. */
@media (forced-colors: active) {
  .stone, .risk, .sky canvas { forced-color-adjust: none }
  .sky canvas { background: var(--night); mask: none }
  .stacks_only { --ground: radial-gradient(CanvasText 1px, Canvas 1.5px) 0 0 / 6px 6px }
  .lost { --ground: repeating-linear-gradient(135deg, CanvasText 0 1.5px, Canvas 1.5px 6px) }
  .landing::after { border-color: CanvasText }
  .risk:not(.doomed) { background: CanvasText; color: Canvas; outline: 1px solid Canvas }
}
