.aids { display: flex; gap: 8px; align-items: center }
.aids button { flex: none; min-height: 44px }
.hint { flex: 1; display: grid; margin: 0; line-height: 1.2 }
.hint :global(.chips) { white-space: normal }
small { color: var(--imagined); font-size: 0.8rem }

/* It keeps room for the longest phrase, so that the buttons don't jump as bottles are picked up. */
.forecast {
  display: grid;
  grid-template-columns: 1fr auto;
  align-content: center;
  min-height: 4rem;
  margin: 0;
  padding: 2px 10px;
  border: 1px dashed var(--imagined);
  border-radius: 10px;
  line-height: 1.2;
}

.forecast > span { grid-area: 2 / 1 / 3 / 3; font-size: 1.05rem }
.forecast b { font-size: 0.85rem }
.gain { color: var(--good) }
.loss { color: var(--bad) }

@media (width > max(760px, 47.5em)) { .forecast { grid-area: 2 / 1 } }
@media (max-width: max(400px, 25em)) { .aids :global(svg) { display: none } }
