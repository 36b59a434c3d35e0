/* Its height is fixed, so that the map never moves under the pointer. */
.advice {
  grid-area: advice;
  flex: none;
  height: var(--advice-height);
  padding: 0 0.8rem;
  align-content: center;
  overflow-y: auto;
  border: 1px solid var(--line);
  border-radius: 12px;
  background: var(--panel);
  font-size: 0.875rem;
  line-height: 1.35;
}

.key, .past { margin: 0; padding: 0; list-style: none }
li { margin: 0 }
.key { grid-area: key; display: flex; flex-wrap: wrap; gap: 0.2rem 1rem; font-size: 0.76rem; color: var(--dim) }
.key li { display: flex; align-items: center; gap: 0.35rem }
.swatch { position: relative; width: 14px; height: 14px; border-radius: 3px; background: var(--ground) }

.past { grid-area: past; flex: 1 0 4rem; contain: size; overflow-y: auto; border-top: 1px solid var(--line); padding-top: 0.4rem; font-size: 0.85rem; line-height: 1.65 }
strong { color: var(--side) }
em { color: var(--alarm); font-style: normal }

@variant phone, small-window, sideways {
  .advice { padding: 0 0.6rem; font-size: 0.78rem; line-height: 1.25 }
  .past { flex-basis: 8rem }
}

@media (forced-colors: active) {
  .swatch { forced-color-adjust: none }
  .swatch:not(.landing) { outline: 1px solid CanvasText }
}
