.gauge { grid-area: gauge; display: flex; flex-wrap: wrap; justify-content: space-between; align-items: baseline; gap: 0 1rem; container-type: inline-size }
p { color: var(--dim); font-variant-numeric: tabular-nums }
strong { font-size: 1.25rem; color: white }
.fast { color: var(--alarm); font-weight: 600 }

.ruler { position: relative; display: grid; grid-template-columns: repeat(8, minmax(0, 1fr)); width: 100%; margin-top: 0.9rem }

.band {
  --color: hsl(calc(238 + var(--heat) * 17) 85% 74%);
  display: grid;
  padding: 0.3rem 0;
  border-top: 6px solid var(--color);
  box-shadow: inset -1px 0 var(--line);
  background: var(--panel);
  color: var(--dim);
  font-size: clamp(min(0.62rem, 3cqw), 1.9cqw, 0.85rem);
  line-height: 1.3;
  text-align: center;
  white-space: nowrap;
  transition: background 0.4s;
}

.band[aria-current="true"] { background: var(--color); color: var(--night) }
b { font-weight: 600 }

.needle {
  position: absolute;
  top: -11px;
  width: 14px;
  height: 17px;
  translate: -50%;
  clip-path: polygon(0 0, 100% 0, 50% 100%);
  background: white;
  transition: left 0.4s;
}

.coming { background: var(--alarm) }

@container (max-width: 660px) {
  .boil { order: 1; width: 100%; text-align: end }
}

@container (max-width: 480px) {
  p { font-size: 0.72rem }
  strong { font-size: 0.9rem }
  b { font-weight: 400 }
}

@variant short-phone {
  p { line-height: 1.2 }
  .ruler { margin-top: 0.7rem }
  .band { padding: 0.1rem 0; line-height: 1.2 }
}

@media (forced-colors: active) {
  .band[aria-current="true"], .needle { forced-color-adjust: none }
  .band[aria-current="true"] { border-color: Highlight; background: Highlight; color: HighlightText }
  .needle { background: CanvasText }
  .coming { background: Highlight }
}
