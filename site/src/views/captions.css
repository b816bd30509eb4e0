/* On a narrow stage the captions go below the picture, with room kept so that nothing jumps. */
.captions {
  display: grid;
  grid-template-columns: repeat(3, minmax(0, 1fr));
  grid-template-rows: minmax(6.4rem, auto) minmax(2.9rem, auto);
  gap: 6px;
  margin-top: 8px;
}

.caption {
  display: grid;
  place-content: center;
  justify-items: center;
  gap: 2px;
  margin: 0;
  padding: 6px 8px;
  border: 1px solid var(--line);
  border-radius: 12px;
  background: rgb(26 20 36 / 0.88);
  font-size: 0.95rem;
  text-align: center;
  animation: arrive 0.3s backwards;
}

.caption small { color: var(--faint); font-size: 0.76rem; line-height: 1.25 }
.caption :global(.chips) { white-space: normal }
.welcome { grid-column: 1 / -1; font-size: 1.3rem }
.welcome small { font-size: 0.9rem }
.smelled { border-color: #8d81a3 }
.garbled { border-color: var(--candle); border-style: dashed }
.answered { animation-delay: 0.35s }
.feeling-convinced small, .feeling-pleased small { color: var(--good) }
.feeling-offended small, .feeling-unconvinced small { color: var(--bad) }

.why { grid-column: 1 / -1; justify-self: center; animation: arrive 0.3s backwards }
.why :global(.slips) { justify-content: center }

@container (min-width: 780px) {
  .captions {
    position: absolute;
    inset: 10px 12px;
    grid-template-rows: minmax(5.4rem, auto) 1fr;
    gap: 10px;
    margin: 0;
    pointer-events: none;
  }

  .caption { justify-self: center; min-width: 11rem; padding-inline: 18px; font-size: 1.2rem }
  .caption small { font-size: 0.82rem }
  .welcome { padding-inline: 28px; font-size: 1.4rem }
  .why { align-self: end; padding: 6px 14px; border-radius: 16px; background: rgb(20 16 27 / 0.85) }
}

@keyframes arrive { from { opacity: 0; translate: 0 6px } }
@media (prefers-reduced-motion: reduce) { .caption, .why { animation: none } }
