.looking-back { display: grid; grid-template-columns: minmax(0, 26rem); place-content: center; gap: 14px; min-height: 182px; padding: 8px; border-radius: 14px; outline: none; background: var(--panel) }
button { min-height: 44px }

.stepper { display: grid; grid-template-columns: 1fr auto 1fr; gap: 8px; align-items: center }
.when { display: grid; min-width: 7rem; margin: 0; color: var(--candle); font-size: 1.3rem; text-align: center }
.when small { color: var(--faint); font-size: 0.8rem }

.ways-out { display: flex; gap: 8px }
.ways-out button { flex: 1 1 auto }

/* The gauges are below the room here, so the buttons stay in reach of both. */
@media (max-width: 1000px) {
  .looking-back { position: sticky; top: 0; bottom: 0; z-index: 1; gap: 6px; min-height: 0; box-shadow: 0 0 0 4px var(--night) }
  button { padding-inline: 6px; white-space: normal }
}

/* With a large font on a phone, there's only room for the buttons' words. */
@media (width < 20em) { .stepper :global(svg) { display: none } }

/* On a phone that's held sideways, two rows would hide half of the room. */
@media (max(560px, 35em) <= width <= 1000px) and (max-height: 480px) {
  .looking-back { grid-template-columns: auto auto; gap: 8px; padding: 4px }
}
