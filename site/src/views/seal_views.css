.seals { display: flex; flex-wrap: wrap; justify-content: center; gap: 4px 16px; margin-top: 4px }
.seal { display: flex; align-items: center; gap: 6px; color: var(--faint); font-size: 0.84rem }
.wax { display: grid; place-items: center; width: 30px; height: 30px; border: 1.5px dashed #5b4f73; border-radius: 50%; color: #7b6f93 }
.earned { color: var(--ink) }

.earned .wax {
  border: none;
  border-radius: 48% 52% 46% 54%;
  background: radial-gradient(circle at 35% 30%, #d9594c, #9c2a32);
  box-shadow: inset 0 0 0 2px #7e1f2a88;
  color: #ffe3c4;
}

/* A high-contrast theme drops any fill that isn't one of its own colors. */
@media (forced-colors: active) {
  .earned .wax { background: CanvasText; color: Canvas }
}
