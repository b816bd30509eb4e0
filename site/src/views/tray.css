.tray {
  display: grid;
  grid-template-columns: minmax(0, 1.1fr) minmax(300px, 1fr);
  gap: 10px 16px;
  padding: 12px 16px 14px;
  border-radius: 14px;
  background: var(--panel);
}

.bottles { display: grid; grid-template-columns: repeat(5, minmax(0, 1fr)); gap: 4px }

.bottle {
  display: grid;
  justify-items: center;
  gap: 0;
  padding: 6px 2px;
  border: 1px solid transparent;
  border-radius: 10px;
  line-height: 1.25;
  text-align: center;
}

.bottle:hover:enabled { background: var(--raised) }
.bottle:disabled { opacity: 0.4 }
.bottle b { color: var(--scent); font-size: 1.05rem }
.bottle small { color: var(--faint); font-size: 0.75rem; white-space: nowrap }
.bottle svg { width: 50px; height: 64px; overflow: visible; transition: translate 0.2s, filter 0.2s }
.cork { fill: #b98f62; transform-origin: 24px 12px; transition: transform 0.2s }
.glass { fill: var(--scent); fill-opacity: 0.7; stroke: var(--scent); stroke-width: 1.5 }
.gleam { stroke: #fff9; stroke-width: 2.5; stroke-linecap: round }
.lost .glass { fill: none; stroke-dasharray: 3 4 }
.lost .cork, .lost .gleam { display: none }

.bottle[aria-pressed="true"] {
  border-color: var(--scent);
  background: color-mix(in srgb, var(--scent) 14%, var(--panel));
}

.bottle[aria-pressed="true"] svg { filter: drop-shadow(0 0 9px var(--scent)) }
.bottle[aria-pressed="true"] .cork { transform: translate(5px, -6px) rotate(28deg) }
.bottle[aria-pressed="true"] .glass { fill-opacity: 1 }

.remark { display: grid; grid-template: 1fr auto / auto 1fr; gap: 6px 14px; align-items: center; text-align: center }
.turns-left { order: 1; display: flex; gap: 4px; align-items: center; margin: 0; color: var(--candle); font-size: 0.88rem }
.meaning { grid-column: 1 / -1; display: grid; align-content: center; min-height: 4rem; margin: 0; font-size: 1.25rem; line-height: 1.25 }
.meaning small { color: var(--faint); font-size: 0.85rem }
.remark button { order: 2; min-height: 44px; font-size: 1.05rem }

.pauses { grid-column: 1 / -1; display: flex; flex-wrap: wrap; gap: 8px }
.pauses button { flex: 1 1 auto; padding-inline: 6px; white-space: nowrap }

.crib { grid-column: 1 / -1; min-height: 44px; border: 1px dashed var(--imagined); white-space: normal }
.crib b { color: var(--imagined) }

.tray.afterward { grid-template-columns: 1fr; place-content: center; justify-items: center; min-height: 182px }
.afterward p { margin: 0; color: var(--candle); font-size: 1.7rem }
.afterward .row { justify-content: center }

@media (max-width: max(760px, 47.5em)) {
  .tray { grid-template-columns: 1fr; gap: 6px; padding: 8px }
  .bottle svg { width: 38px; height: 48px }
  .bottle small { font-size: 0.66rem }
  .meaning { min-height: 3.8rem; font-size: 1.05rem }
}

@media (forced-colors: active) {
  .bottle[aria-pressed="true"] { padding: 4px 0; border: 3px solid Highlight }
}
