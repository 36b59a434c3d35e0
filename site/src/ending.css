.ending {
  grid-row: 2;
  display: flex;
  align-items: center;
  gap: 0.9rem;
  width: fit-content;
  margin-inline: auto;
  padding: 0.6rem 0.9rem;
  border: 1px solid var(--line);
  border-radius: 14px;
  background: #120f2cee;
  line-height: 1.3;
}

.ending button { flex: none }
.crown { display: flex; color: var(--side) }
.crown :global(svg) { width: 2.2rem; height: 2.2rem; filter: drop-shadow(0 0 8px var(--side)) }

@variant phone, small-window, sideways {
  .ending { gap: 0.5rem; padding: 0.4rem 0.6rem; font-size: 0.8rem }
}
