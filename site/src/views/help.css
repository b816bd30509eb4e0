.help { display: flex; flex-wrap: wrap; gap: 12px 32px; align-items: start; overflow: auto }
.help > div { flex: 3 1 24rem }
.keys { flex: 1 1 15rem; margin: 0; font-size: 0.86rem }
p { margin: 16px 0 0; font-size: 0.97rem; color: var(--faint); line-height: 1.45 }
b { color: var(--ink) }

.example {
  display: grid;
  grid-template-columns: auto 1fr;
  gap: 6px 16px;
  align-items: baseline;
  margin: 0;
  padding: 12px 16px;
  border-radius: 10px;
  background: var(--raised);
}

.example dt { color: var(--faint); font-size: 0.88rem }
.example dd { margin: 0; font-size: 1.15rem }
