.aids { display: flex; gap: 8px; align-items: center; justify-content: end }
