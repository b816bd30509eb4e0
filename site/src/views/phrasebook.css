header { display: flex; flex-wrap: wrap; gap: 8px 24px; align-items: center }
hgroup { flex: 1 1 22rem }
hgroup p { margin: 4px 0 0; color: var(--faint); font-size: 0.88rem }
.phrases { height: 70dvh; max-height: 100% }
.phrases :global(td), .phrases :global(.chips) { white-space: normal }
.literal { font-size: 1.08rem }
.gain { color: var(--good) }
.loss { color: var(--bad) }
.collected { margin: auto auto auto 0; color: var(--faint) }
