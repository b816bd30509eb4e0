.help { display: flex; flex-wrap: wrap; gap: 12px 32px; align-items: start; overflow: auto }
.help > :first-child { flex: 3 1 24rem }
.keys { flex: 1 1 15rem; margin: 0; font-size: 0.86rem }
p { margin: 16px 0 0; font-size: 0.97rem; color: var(--faint); line-height: 1.45 }
.keys :global(dl) { margin: 0 }
h3 { margin: 20px 0 0; color: var(--candle); font: 1.3rem var(--font-heading) }
.keys h3 { margin-block: 14px 6px; font-size: 1.05rem }
b { color: var(--ink) }

.example {
  display: grid;
  grid-template-columns: auto 1fr;
  gap: 6px 16px;
  align-items: baseline;
  margin: 0;
  padding: 12px 16px;
  border-radius: 10px;
  background: var(--raised);
}

.example dt { color: var(--faint); font-size: 0.88rem }
.example dd { margin: 0; font-size: 1.15rem }

@media (width < 20em) { .example { grid-template-columns: 1fr } }
