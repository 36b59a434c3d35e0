/* The seven rows share the map's room, within the least and the most that the layout allows one.
   Beside the planet, the room is the column's, less the forecast and the trim. That's the line of
   letters, the gaps between the rows, and the space around the forecast. */
.chart {
  --row: clamp(var(--least-row), var(--room) / 7, var(--most-row));
  --least-row: 0px;
  --most-row: clamp(50px, 7.4dvh, 84px);
  --room: calc(100cqh - var(--advice-height) - var(--trim));
  --trim: 3.4rem;
  grid-area: chart;
  display: grid;
  grid-template: auto repeat(7, var(--row)) / 0.7rem repeat(6, minmax(0, 1fr));
  gap: 3px;
  user-select: none;
}

.edge { place-self: center; font-size: 0.72rem; color: var(--dim); white-space: nowrap }

.square {
  position: relative;
  display: grid;
  place-content: center;
  padding: 0;
  border-radius: 7px;
  background: var(--ground, hsl(250 24% calc(35% - var(--distance) * 2.4%)));
  font-size: calc(var(--row) * 0.26);
  cursor: default;
  touch-action: manipulation;
}

.square:focus-visible { outline: 2px solid white; outline-offset: 1px; z-index: 1 }
.pole { grid-column: span 6 }
.movable, .target { cursor: pointer }
.movable:hover, .target:hover { filter: brightness(1.2) }
.reached { box-shadow: inset 0 0 0 1px #ffffff70 }
.target { box-shadow: inset 0 0 0 2px #d9d2ff, inset 0 0 18px #b9adff70 }
.hinted { box-shadow: inset 0 0 0 3px #9dff8a, 0 0 14px #9dff8a }
.square[aria-pressed="true"] { background: #7565d8; box-shadow: inset 0 0 0 3px white; --dim: white }

/* Marks the cell that the last push came from. */
.left::before {
  content: "";
  position: absolute;
  inset: calc(50% - 0.6em) calc(50% - 0.6em);
  border: 1px dashed #ffffff80;
  border-radius: 50%;
}

.left.target::before { content: none }
.distance, .name { position: absolute; top: 2px; font-size: 0.7rem; color: var(--dim) }
.distance { left: 5px }
.name { left: 22px }
.risk { position: absolute; top: 3px; right: 3px }

.pile { display: flex; flex-direction: column-reverse; align-items: center }
.pile:has(> :global(:nth-child(2))) { font-size: 0.82em }
.pile > :global(:nth-child(2)) { margin-bottom: -0.55em }

.outcome { position: absolute; right: 3px; bottom: 3px; display: grid; justify-items: end; gap: 1px }
.outcome > * { padding: 0 3px; border-radius: 4px; font-size: 0.68rem; line-height: 1.25 }
.outcome span { background: var(--sheer-night); color: white }
.outcome b { background: var(--side); color: var(--ink); box-shadow: 0 0 0 1px var(--night) }

.shove {
  position: absolute;
  z-index: 2;
  top: -2px;
  left: 50%;
  translate: -50%;
  padding: 0 3px;
  border-radius: 4px;
  background: white;
  color: var(--ink);
  font: 700 0.62rem/1.2 var(--font-sans);
}

.arriving { position: absolute; right: 3px; bottom: 3px; display: flex; font-size: max(0.55em, 7px); filter: drop-shadow(0 0 1px var(--night)) }
.forecast { box-shadow: inset 0 0 18px #ffffff90 }

@variant small-window, sideways {
  .chart { --least-row: 30px; --most-row: 50px; --trim: 2.2rem; gap: 2px }
}

/* The rows take about a third of the screen. */
@variant tablet {
  .chart { --least-row: 41px; --most-row: 64px; --room: 33.6dvh }
}

/* The rows grow only once the planet has a fair height. The other parts are the title, the scores,
   the gauge, the forecast and the trim. */
@variant phone {
  .chart {
    --least-row: 30px;
    --most-row: 41px;
    --fair-planet: 130px;
    --other-parts: 270px;
    --room: calc(100dvh - var(--tools-height) - var(--fair-planet) - var(--other-parts));
    gap: 2px;
  }
}

@variant short-phone, sideways {
  .outcome { right: 2px; bottom: 1px; gap: 0 }
  .outcome > * { line-height: 1.1 }
}

@media (forced-colors: active) {
  .square { forced-color-adjust: none; background: var(--ground, Canvas); color: CanvasText; --dim: CanvasText }
  .square:focus-visible { outline-color: CanvasText }
  .reached { box-shadow: inset 0 0 0 2px CanvasText }
  .target { box-shadow: inset 0 0 0 4px Highlight }
  .hinted { box-shadow: inset 0 0 0 3px Highlight, inset 0 0 0 5px Canvas, inset 0 0 0 8px Highlight }
  .forecast { box-shadow: none }
  .forecast::after { border-width: 4px }
  .square[aria-pressed="true"] { background: Highlight; box-shadow: none; --dim: CanvasText }
  .left::before { border-color: CanvasText; background: Canvas }
  .distance, .name { padding-inline: 1px; background: Canvas; line-height: 1.1 }
  .pile, .arriving { filter: drop-shadow(0 0 1px CanvasText) drop-shadow(0 0 0 CanvasText) }
  .square[aria-pressed="true"] .pile { filter: drop-shadow(0 0 1px Canvas) drop-shadow(0 0 1px Canvas) drop-shadow(0 0 0 Canvas) }
  .outcome span, .shove { background: CanvasText; color: Canvas }
}
