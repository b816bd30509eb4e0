section { padding: 14px 16px; border-radius: 14px; background: var(--panel) }
h2 { margin: 0 0 4px; font: 1.45rem / 1.2 var(--font-heading); color: var(--candle) }
h3 { display: flex; justify-content: space-between; margin: 10px 0 6px; font: 600 0.85rem var(--font-sans) }
h3 small { color: var(--faint); font-size: 0.8rem; font-weight: 400 }
ol, ul { margin: 0; padding: 0; list-style: none }
li { margin: 0 }

.opening { margin: 0; font-size: 0.9rem; line-height: 1.4 }
.tip { display: flex; gap: 8px; margin: 10px 0 0; color: var(--faint); font-size: 0.84rem; line-height: 1.35 }
.tip :global(svg) { flex: none; margin-top: 2px; color: var(--candle) }

.points li {
  display: grid;
  grid-template-columns: 22px 1fr;
  gap: 0 9px;
  margin: 0 -8px;
  padding: 5px 8px;
  border-radius: 10px;
  transition: background 0.3s;
}

.points [aria-current="step"] { background: var(--raised); box-shadow: inset 0 0 0 1px var(--line) }
.task { color: var(--faint); font-size: 0.8rem }
.phrase { font-size: 1.02rem; line-height: 1.3 }
.done .phrase { opacity: 0.6 }

.mark {
  grid-row: span 2;
  align-self: center;
  display: grid;
  place-items: center;
  height: 22px;
  border: 1px solid var(--line);
  border-radius: 50%;
  font-size: 0.75rem;
}

[aria-current="step"] .mark { border-color: var(--candle); color: var(--candle) }
.done .mark { border-color: transparent; background: var(--good); color: var(--night) }

.standing { margin-top: 0 }
.trust { display: flex; gap: 4px; margin-bottom: 14px }
.trust span { flex: 1; height: 10px; border-radius: 5px; background: var(--line); transition: background 0.4s }
.trust .filled { background: var(--candle) }
.trust .needed { outline: 1.5px solid var(--ink); outline-offset: 1px }

.levels li { display: grid; grid-template-columns: 4.1rem 1fr 1.7rem; gap: 8px; align-items: center; height: 24px; text-align: center }
.levels .number { color: var(--faint); font-size: 0.82rem; text-align: right }
.strong .number { color: var(--ink); font-weight: 700 }
.levels li:not(.strong) :global(.chip) { background: var(--raised); color: var(--faint) }

.track { position: relative; height: 8px; border-radius: 4px; background: var(--night) }
.track span { display: block; height: 100%; border-radius: 4px; background: var(--scent); opacity: 0.45; transition: width 0.5s }
.strong .track span { opacity: 1 }
.track::after { content: ""; position: absolute; inset: -8px auto -8px var(--threshold); border-left: 1px dashed var(--faint) }

@media (prefers-reduced-motion: reduce) { .track span { transition: none } }

/* A high-contrast theme drops any fill that isn't one of its own colors. */
@media (forced-colors: active) {
  .trust span { border: 1px solid }
  .track { outline: 1px solid }
  .trust .filled, .track span { background: CanvasText; opacity: 1 }
  .tip :global(svg) { color: inherit }
}
