/* On a narrow stage the captions go below the picture, with room kept so that nothing jumps. */
.captions { display: grid; grid-template-columns: minmax(0, 1fr); grid-template-rows: repeat(3, minmax(2.8rem, auto)) minmax(2.7rem, auto); gap: 3px; margin-top: 6px }

.caption {
  display: flex;
  align-items: center;
  gap: 8px;
  margin: 0;
  padding: 0 10px;
  border: 1px solid var(--line);
  border-radius: 12px;
  background: rgb(26 20 36 / 0.88);
  font-size: 1rem;
  line-height: 1.2;
  animation: arrive 0.3s backwards;
}

.caption :global(.chip) { font-size: 0.7rem }
.caption small { flex: 0 0 5.9rem; color: var(--faint); font-size: 0.74rem; line-height: 1.2 }
.welcome { grid-area: 1 / 1 / -1 / -1; flex-direction: column; justify-content: center; font-size: 1.4rem; text-align: center }
.welcome small { flex: none; font-size: 0.9rem }
.smelled { border-color: #8d81a3 }
.garbled { border-color: var(--candle); border-style: dashed }
.answered { animation-delay: 0.35s }
.feeling-convinced small, .feeling-pleased small { color: var(--good) }
.feeling-offended small, .feeling-unconvinced small { color: var(--bad) }

.why { grid-column: 1 / -1; place-self: center; animation: arrive 0.3s backwards }
.why :global(.slips) { justify-content: center }

@container (min-width: 620px) {
  .captions {
    position: absolute;
    inset: 8px 10px;
    grid-template: minmax(9.5cqw, auto) 1fr / repeat(3, 1fr);
    gap: 10px;
    margin: 0;
    pointer-events: none;
  }

  .caption {
    flex-direction: column;
    justify-content: center;
    justify-self: center;
    gap: 0.4cqw;
    min-width: 18cqw;
    padding: 4px 1.6cqw;
    font-size: min(2.25cqw, 1.45rem);
    text-align: center;
  }

  .caption small { flex: none; font-size: clamp(0.72rem, 1.5cqw, 0.95rem) }
  .caption :global(.chip) { font-size: min(1.5cqw, 0.85rem) }
  .saying { display: grid; gap: 0.3cqw }
  .welcome { grid-row: 1; padding-inline: 28px; font-size: 2.5cqw }
  .why { align-self: end; padding: 6px 14px; border-radius: 16px; background: rgb(20 16 27 / 0.85) }
}

@keyframes arrive { from { opacity: 0; translate: 0 6px } }
@media (prefers-reduced-motion: reduce) { .caption, .why { animation: none } }
