button { flex: none }
p { flex: 1 1 9rem; margin: 0; color: var(--faint); font-size: 0.85rem }
