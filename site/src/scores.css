.scores { grid-area: scores; display: grid; grid-template-columns: auto 1fr auto; gap: 0.5rem 1rem; align-items: center }
h2 { margin: 0; font: 500 1.35rem/1.15 var(--font-heading); text-align: center; text-wrap: balance }

.score { padding: 0.5rem 0.8rem 0.65rem; border: 1px solid var(--line); border-radius: 12px; background: var(--panel); transition: 0.3s }
.moving { border-color: var(--side); box-shadow: 0 0 22px -8px var(--side) }
p { display: flex; justify-content: space-between; align-items: baseline; gap: 0.6rem }
p span { font-size: 0.85rem; color: var(--dim); white-space: nowrap }
strong { color: var(--side) }
.pips { display: flex; justify-content: space-between; gap: 3px; margin-top: 0.3rem; font-size: 9px }
.gone { opacity: 0.14; transition: opacity 0.5s }

@variant sideways {
  .scores { gap: 0.4rem }
  .score { padding: 0.1rem 0.5rem 0.35rem; font-size: 0.8rem }
  p span { font-size: 0.75rem }
  .pips { gap: 2px; margin-top: 0.1rem; font-size: 6px }
  h2 { height: 2.3em; align-content: center; font-size: 0.85rem }
}

@variant phone, small-window {
  .scores { grid-template-columns: 1fr 1fr; row-gap: 0.25rem }
  .score { padding: 0.2rem 0.7rem 0.45rem }
  .pips { margin-top: 0.1rem; font-size: 7px }
  h2 { grid-area: 2 / 1 / 3 / 3; height: 1.2em; font-size: 1rem }
}

@variant short-phone, narrow-small-window {
  .scores { column-gap: 0.3rem }
  .score { padding: 0.05rem 0.4rem 0.25rem; font-size: 0.8rem; line-height: 1.3 }
  p { column-gap: 0.3rem }
  p span { font-size: 0.75rem }
  .pips { font-size: 6px }
}

@media (forced-colors: active) {
  strong { forced-color-adjust: none; border-radius: 2px; background: var(--side); box-shadow: 0 0 0 2px var(--side); color: var(--ink); line-height: 1 }
  .gone { scale: 0.5 }
  .moving { outline: 3px solid Highlight; outline-offset: -3px }
  .pips { filter: drop-shadow(0 0 1px CanvasText) drop-shadow(0 0 0 CanvasText) }
}
