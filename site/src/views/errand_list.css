.errands { position: relative; display: grid; grid-template-columns: repeat(auto-fit, minmax(min(380px, 100%), 1fr)); grid-auto-rows: max-content; gap: 8px; padding: 3px; overflow: auto }

.errand {
  display: grid;
  align-content: space-between;
  justify-content: stretch;
  gap: 3px;
  padding: 10px 14px;
  border: 1px solid var(--line);
  border-radius: 12px;
  text-align: left;
  white-space: normal;
}

.errand:hover { background: var(--raised) }
.errand[aria-current="true"] { border-color: var(--candle) }
.errand-social_call { grid-column: 1 / -1 }
.errand :global(.seals) { justify-content: start }
b { font: 1.25rem / 1.2 var(--font-heading) }
.opening { color: var(--faint); font-size: 0.88rem; line-height: 1.35 }

@media (forced-colors: active) {
  .errand[aria-current="true"] { padding: 7px 11px; border: 4px solid Highlight }
}
